// Where things are in the map's drawing, whose origin is the first cell's top left corner.
import ./district { District, Street }

pub const cell_size = 100

// The room above and to the left of the cells, for the signs.
pub const margin = 62

// The room below and to the right of them, for the streets' initials.
pub const far_margin = 40

pub fn middle_of(index: Int) -> Int { index * cell_size + cell_size / 2 }

pub fn center(district: District, cell: Int) -> (Int, Int) {
  (middle_of(district.column(cell)), middle_of(district.row(cell)))
}

// An SVG transform that puts a picture on this cell.
pub fn move_to(district: District, cell: Int) -> Text {
  (x, y) = center(district, cell)
  "translate({x} {y})"
}

// The same for a street's sign, which is left of a row and above a column.
pub fn move_to_sign(street: Street) -> Text {
  (x, y) = match street {
    :row(index) => (-margin / 2, middle_of(index))
    :column(index) => (middle_of(index), -margin / 2)
  }

  "translate({x} {y})"
}
