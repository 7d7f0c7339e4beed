import ./sketch { district_from }

const corner = district_from("2 . # =1 / . . . / # . S / - =2 -")

test "a sketch gives the lots in reading order, and the signs" {
  expect corner.side == 3
  expect corner.lots[..3] == [:person(2), :paving, :building]
  expect corner.lots[8] == :station
  expect corner.signs
    == [Sign { street: :row(0), awnings: 1 }, Sign { street: :column(1), awnings: 2 }]
}

test "a step stops at buildings, and never wraps round an edge" {
  expect Direction.all.filter_map(way => corner.step(4, way)) == [1, 5, 7, 3]
  expect Direction.all.filter_map(way => corner.step(3, way)) == [0, 4]
  expect Direction.all.filter_map(way => corner.step(8, way)) == [5, 7]
}

test "only open cells cost anything, and the station's roof isn't an awning" {
  awnings = corner.cells().map(cell => cell is 1 | 4 | 5)
  expect [0, 1, 3, 8].map(cell => corner.rain_on(cell, awnings)) == [1, 0, 1, 0]
  expect [0, 1, 2].map(row => corner.awnings_on(:row(row), awnings)) == [1, 2, 0]
  expect [0, 1, 2].map(column => corner.awnings_on(:column(column), awnings)) == [0, 2, 1]
}
