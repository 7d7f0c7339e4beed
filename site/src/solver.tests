import ./marks { blank_marks }
import ./sketch { district_from }
import ./test_helpers/puzzles { marks_from }

fn deduced(sketch: Str, methods: [Method]) -> List<Mark> {
  district = district_from(sketch)
  var marks = blank_marks(district)
  deduce_all(district, edit marks, methods)
  marks
}

test "counting fills a street that needs every cell, and clears one that has enough" {
  expect deduced(". . # =2 / . . . / . . S / =1 - -", [:counting]) == marks_from("AA./o../o..")
}

test "a 0 needs a dry route, and a number as high as it can be needs a wet one" {
  expect deduced("0 . . / # # . / 1 . S", [:routes]) == marks_from(".AA/..A/.o.")
}

test "two people can settle the cells between them, when neither could alone" {
  sketch = "3 . 1 . / # # # . / # # # . / # # # S"
  expect deduced(sketch, [:routes]) == marks_from("..../..../..../....")
  expect deduced(sketch, [:relays]) == marks_from(".o../..../..../....")
}

test "the next deduction is by the easiest method, and says which clue would break" {
  district = district_from("0 . S / # # # / . . . =0")
  expect next_deduction(district, marks_from(".../.../..."))
    == Deduction { cell: 6, mark: :open, reason: :sign(district.signs[0]) }

  reason = Reason.person(0, Reading { wanted: 0, low: 1, high: 1 }, :station)
  expect next_deduction(district, marks_from(".../.../ooo"))
    == Deduction { cell: 1, mark: :awning, reason }
  expect next_deduction(district, marks_from(".A./.../ooo")) is none
}
