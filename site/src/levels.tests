fn covered_cells(level: Level) -> List<Int> {
  puzzle = level.puzzle()
  puzzle.district.cells().filter(cell => puzzle.answer[cell])
}

test "each lesson has the answer that its advice leads to" {
  expect covered_cells(:lesson(1)) == [4, 8, 9, 10]
  expect covered_cells(:lesson(2)) == [0, 1, 4, 8, 12, 13]
  expect covered_cells(:lesson(3)) == [2, 3, 8, 9, 10]
  expect covered_cells(:lesson(4)) == [2, 3, 8, 9, 15]
  expect covered_cells(:lesson(5)) == [1, 2, 3, 9, 14, 16, 19, 23]
}

test "a level's slug reads back" (level: Level) { expect Level.from_slug(level.slug()) == level }

test "a slug that names no level is refused" {
  slug = each("", "lesson", "lesson-0", "lesson-6", "hail-1", "shower--1", "shower-1000000")
  expect Level.from_slug(slug) is none
}

test "the lessons lead on to the drizzle, and a weather stays the same" {
  expect Level.lesson(4).next() == :lesson(5)
  expect Level.lesson(5).next() == :district(:drizzle, 1)
  expect Level.district(:shower, 12).next() == :district(:shower, 13)
  expect Level.district(:shower, 999_999).next() == :district(:shower, 1)
}
