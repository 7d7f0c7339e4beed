// Which cells a pointer passes as it moves in a straight line.

// It's measured in cells from the map's top left corner, and may be off the map.
pub data Point { x: F64, y: F64 }

// The cells that a line crosses, in the order in which it enters them. Touching a corner doesn't
// count, and a pointer is never quite exact, so each corner is cut off by `bevel`.
pub fn cells_crossed(side: Int, from: Point, to: Point, bevel: F64) -> List<Int> {
  var entries = List<(F64, Int)>()
  for cell in 0..side * side {
    (x, y) = (F64(cell % side) + 0.5, F64(cell / side) + 0.5)
    start = Point { x: from.x - x, y: from.y - y }
    end = Point { x: to.x - x, y: to.y - y }
    if entry(start, end, bevel) is some(along) { entries.push((along, cell)) }
  }

  entries.sort_with((a, b) => a.0 < b.0)
  entries.map(it => it.1)
}

// How far along a line, from 0 to 1, it enters the cell whose middle is at (0, 0). That cell is
// where four bands overlap: its column, its row, and two diagonal ones that cut off its corners.
fn entry(from: Point, to: Point, bevel: F64) -> F64? {
  var enters = 0.0, leaves = 1.0
  for (start, end, reach) in [
    (from.x, to.x, 0.5),
    (from.y, to.y, 0.5),
    (from.x + from.y, to.x + to.y, 1.0 - bevel),
    (from.x - from.y, to.x - to.y, 1.0 - bevel),
  ] {
    if start == end {
      // A line that runs along a border is in the cells below it, or to its right.
      if not (-reach <= start < reach) { return none }
      continue
    }

    (low, high) = ((-reach - start) / (end - start), (reach - start) / (end - start))
    enters = max(enters, min(low, high))
    leaves = min(leaves, max(low, high))
  }

  if enters < leaves { enters } else { none }
}
