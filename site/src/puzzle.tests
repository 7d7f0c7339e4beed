import ./sketch { district_from }
import ./test_helpers/puzzles { marks_from }

test "a district with two solutions, or with none, isn't a puzzle" {
  expect Puzzle.of(district_from("1 . . / # # S / # # #")) is none
  expect Puzzle.of(district_from("3 . . / # # S / # # #")) is none
}

test "a mistake is a mark of either kind that differs from the answer" {
  puzzle = Puzzle.of(district_from("1 . . / # # S / # # # / - =1 -")) else panic("no puzzle")
  expect puzzle.answer[..3] == [false, true, false]
  expect puzzle.mistakes(marks_from(".oA/.../...")) == [1, 2]
  expect puzzle.mistakes(marks_from("..o/.../...")).is_empty()
}
