import random
import ./test_helpers/drag_model { MapPoint, cells_on, in_steps, random_path }

// This is a pixel, on the smallest map that's shown.
const pixel = 1.0 / 32.0

// The cells that are crossed between each point and the next, without those that only go on.
fn crossed(side: Int, path: [MapPoint]) -> List<Int> {
  points = path.map(((x, y)) => Point { x, y })
  var cells = List<Int>()
  for at in 1..points.size {
    cells.extend(cells_crossed(side, points[at - 1], points[at], pixel))
  }

  without_repeats(cells)
}

fn without_repeats(cells: [Int]) -> List<Int> {
  var kept = List<Int>()
  for cell in cells {
    if kept.last() != cell { kept.push(cell) }
  }

  kept
}

test "a path crosses the model's cells in the model's order, at any speed" (seed: u32) {
  var rng = random.new(seed)
  side = 4 + rng.below(5)
  path = random_path(side, edit rng)
  expect crossed(side, in_steps(path, 1 + rng.below(30))) == without_repeats(cells_on(path, side))
}

test "any line crosses each cell that it's well inside, and none that it stays out of" (seed: u32) {
  var rng = random.new(seed)
  [x, y, to_x, to_y] = List.filled_by(4, _ => rng.float() * 12.0 - 2.0)[..] else panic("not four")
  cells = crossed(8, [(x, y), (to_x, to_y)])

  // How near the line comes to each cell's middle, across or down, whichever is further.
  var nearest = List.filled(64, 99.0)
  for step in 0..=1200 {
    along = F64(step) / 1200.0
    for cell, edit near in nearest {
      across = x + (to_x - x) * along - F64(cell % 8) - 0.5
      down = y + (to_y - y) * along - F64(cell / 8) - 0.5
      near = min(near, max(across.abs(), down.abs()))
    }
  }

  for cell, near in nearest {
    if near < 0.48 { expect cells.has(cell) }
    if near > 0.51 { expect not cells.has(cell) }
  }
}

test "a diagonal that's under a pixel out only touches corners, and one that's further crosses" {
  expect crossed(4, [(0.52, 0.5), (2.52, 2.5)]) == [0, 5, 10]
  expect crossed(4, [(0.55, 0.5), (2.55, 2.5)]) == [0, 1, 5, 6, 10]
  expect crossed(4, [(-1.0, 1.0), (1.0, -1.0)]).is_empty()
}

test "a line along a border crosses one street, and a pointer that's still is on one cell" {
  expect crossed(4, [(0.5, 1.0), (2.5, 1.0)]) == [4, 5, 6]
  expect crossed(4, [(4.0, 0.5), (4.0, 3.5)]).is_empty()
  expect crossed(4, [(1.5, 2.5), (1.5, 2.5)]) == [9]
}
