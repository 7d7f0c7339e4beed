import random
import ./generator { Weather }
import ./levels { LessonNumber, Level }
import ./marks { blank_marks }
import ./sketch { district_from }
import ./test_helpers/puzzles { first_puzzle, marks_from }

test "nudges alone solve a puzzle, from any muddle of marks" (lesson: LessonNumber, seed: u32) {
  puzzle = Level.lesson(lesson).puzzle()
  district = puzzle.district
  var rng = random.new(seed)
  var marks =
    district.lots.map(lot => if lot == :paving { Mark.all[rng.below(3)] } else { Mark.undecided })
  while nudge_for(puzzle, marks) is some(nudge) {
    expect marks[nudge.cell] != nudge.mark
    expect nudge.shortcut.is_empty() or nudge.shortcut.has(nudge.cell)
    expect nudge.explanation.ends_with("is open.") == (nudge.mark == :open)
    marks[nudge.cell] = nudge.mark
  }

  expect marks.map(mark => mark == :awning) == puzzle.answer
}

test "nudges alone mark each paved cell of a district once, in every weather" {
  puzzle = first_puzzle(each(Weather.all))
  var marks = blank_marks(puzzle.district)
  for _ in 0..puzzle.district.lots.count(lot => lot == :paving) {
    nudge = try nudge_for(puzzle, marks)
    place = cell_name(puzzle.district, nudge.cell)
    endings: List<Text> = if puzzle.answer[nudge.cell] {
      ["has an awning", "has one"]
    } else {
      ["is open"]
    }

    expect endings.any(ending => nudge.explanation.ends_with("{place} {ending}."))
    expect nudge.shortcut.is_empty() or nudge.shortcut.has(nudge.cell)
    marks[nudge.cell] = nudge.mark
  }

  expect marks.map(mark => mark == :awning) == puzzle.answer
  expect nudge_for(puzzle, marks) is none
}

fn first_nudge(sketch: Str) -> Nudge {
  district = district_from(sketch)
  marks = blank_marks(district)
  explain(district, marks, next_deduction(district, marks) else panic("nothing follows"))
}

test "a nudge can say that following someone would be too dry" {
  nudge = first_nudge("4 . 2 . / # # # . / # # # . / # # S .")
  expect nudge.pointer == "Compare Ada's number with those of the people nearby."
  expect nudge.explanation
    == "With an awning on B1, Ada could reach Bo's spot for 1 and follow them home for 2, making 3. That's drier than 4, so B1 is open."
  expect nudge.shortcut == [0, 1, 2]
}

test "a nudge can say that following someone would be too wet" {
  nudge = first_nudge("3 . 2 . / # # # . / # # # . / # # S .")
  expect nudge.explanation
    == "Going by way of another person costs 1 for their spot, plus their number. If B1 were open, Ada could do no better than 4, which is wetter than 3. So B1 has an awning."
}

test "a nudge tells a street with no awnings from one that has all of its own" {
  expect first_nudge(". . =0 / # S").explanation == "First Street has no awnings, so A1 is open."
  puzzle = try Puzzle.of(district_from(". . =1 / # S / =1 -"))
  expect nudge_for(puzzle, marks_from("A./.."))?.explanation
    == "First Street already has its 1 awning, so B1 is open."
}
