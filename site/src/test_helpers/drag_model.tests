// A plain model of which cells a drag passes. A place is a column and a row, which may be off the
// map, and the pointer goes from the middle of one to the middle of the next.
import random { Rng }

pub type Place = (Int, Int)

// A point in cells from the map's top left corner, so the middle of A1 is (0.5, 0.5).
pub type MapPoint = (F64, F64)

// It starts on the map, and may stray up to two cells off it.
pub fn random_path(side: Int, edit rng: Rng) -> List<Place> {
  var path: List<Place> = [(rng.below(side), rng.below(side))]
  for _ in 0..=rng.below(4) {
    path.push((rng.below(side + 4) - 2, rng.below(side + 4) - 2))
  }

  path
}

// Where the pointer is reported, if each line of the path takes this many steps.
pub fn in_steps(path: [Place], steps: Int) -> List<MapPoint> {
  var points: List<MapPoint> = [(F64(path[0].0) + 0.5, F64(path[0].1) + 0.5)]
  for at in 1..path.size {
    ((x, y), (to_x, to_y)) = (path[at - 1], path[at])
    for step in 1..=steps {
      along = (F64((to_x - x) * step) / F64(steps), F64((to_y - y) * step) / F64(steps))
      points.push((F64(x) + 0.5 + along.0, F64(y) + 0.5 + along.1))
    }
  }

  points
}

// The cells that it passes, in order. It walks each line, over whichever border comes next.
pub fn cells_on(path: [Place], side: Int) -> List<Int> {
  var places: List<Place> = [path[0]]
  for at in 1..path.size {
    ((x, y), (to_x, to_y)) = (path[at - 1], path[at])
    (width, height) = ((to_x - x).abs(), (to_y - y).abs())
    var across = 0, down = 0
    while (across, down) != (width, height) {
      // They tie at a corner, where the line goes over both at once.
      (to_column, to_row) = ((2 * across + 1) * height, (2 * down + 1) * width)
      if to_column <= to_row { across += 1 }
      if to_row <= to_column { down += 1 }
      places.push((x + across * (to_x - x).clamp(-1, 1), y + down * (to_y - y).clamp(-1, 1)))
    }
  }

  places.filter(((x, y)) => 0 <= x < side and 0 <= y < side).map(((x, y)) => y * side + x)
}

expect cells_on([(0, 0), (5, 2)], 8) == [0, 1, 9, 10, 11, 12, 20, 21]
expect cells_on([(3, 3), (-1, -1), (1, -1), (1, 0)], 4) == [15, 10, 5, 0, 1]
