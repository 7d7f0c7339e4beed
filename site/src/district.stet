// A market district as the player is given it: the map and its clues, but not its awnings.

// A district is square, and this is how many cells it has each way.
pub type Side = Int where 2 <= it <= 9

// What stands on a cell. Only paving can have an awning. People were caught in the open, the
// station has a roof, and nobody can walk through a building.
pub type Lot = paving | building | station | person(number: Size)

pub type Street = row(Int) | column(Int)

// A sign tells how many awnings a street has, from one edge of the map to the other.
pub data Sign { street: Street, awnings: Int }

// Cells are numbered in reading order, from 0.
pub data District { side: Side, lots: List<Lot>, signs: List<Sign> } where lots.size == side * side

pub table Direction | down: Int | across: Int {
  north             | -1        | 0
  east              | 0         | 1
  south             | 1         | 0
  west              | 0         | -1
}

pub fn District.has(self, cell: Int) -> Bool { 0 <= cell < @lots.size }

pub fn District.row(self, cell: Int) -> Int { cell / @side }

pub fn District.column(self, cell: Int) -> Int { cell % @side }

pub fn District.cells(self) -> List<Int> {
  claim result == range_list(0, @lots.size)

  List.filled_by(@lots.size, cell => cell)
}

// The cells that people stand on, each once.
pub fn District.people(self) -> List<Int> {
  claim every cell: Int { result.has(cell) == (@lots.get(cell) is some(:person(_))) }
  claim every at in 1..result.size { result[at - 1] < result[at] }

  @cells().filter(cell => @lots[cell] is :person(_))
}

pub fn District.is_on(self, cell: Int, street: Street) -> Bool {
  match street {
    :row(index) => @row(cell) == index
    :column(index) => @column(cell) == index
  }
}

// Where one step leads. It's none at the edge of the map, and if a building is in the way.
pub fn District.step(self, from: Int, direction: Direction) -> Int? {
  require @has(from)
  claim if result is some(to) { @has(to) }
  claim every to in 0..@lots.size {
    (result == to)
      == (@lots[to] != :building
        and @row(to) == @row(from) + direction.down
        and @column(to) == @column(from) + direction.across)
  }

  row = @row(from) + direction.down
  column = @column(from) + direction.across
  if not (0 <= row < @side and 0 <= column < @side) { return none }

  to = row * @side + column
  if @lots[to] == :building { none } else { to }
}

// Here and elsewhere, `awnings` says of each cell whether it has one.
pub fn District.awnings_on(self, street: Street, awnings: [Bool]) -> Int {
  require awnings.size == @lots.size

  @cells().count(cell => awnings[cell] and @is_on(cell, street))
}

// What it costs to enter a cell: 1 in the open, and nothing under an awning or the station's roof.
pub fn District.rain_on(self, cell: Int, awnings: [Bool]) -> Int {
  require @has(cell), awnings.size == @lots.size

  if awnings[cell] or @lots[cell] == :station { 0 } else { 1 }
}
