import ./levels { Level }
import ./test_helpers/puzzles { marks_from }

// Its map is "0 # 3 . / . # # . / . . . . / # # S #", and its awnings are on 4, 8, 9 and 10.
fn first_lesson() -> Round { Round(Level.lesson(1).puzzle()) }

fn drag(edit round: Round, cells: [Int], brush: Brush = :awning) {
  round.begin_stroke(cells[0], brush)
  round.extend_stroke(cells[1..])
  round.end_stroke()
}

test "clicks go round the three marks, starting with the brush's" {
  for (brush, order) in [(Brush.awning, "Ao."), (Brush.open, "oA.")] {
    var round = first_lesson()
    for mark in marks_from(order) {
      drag(edit round, [3], brush)
      expect round.marks[3] == mark
    }
  }
}

test "a drag marks the cells that it passes, but not clues or other marks" {
  var round = first_lesson()
  round.mark(9, :open)
  drag(edit round, [8, 9, 10, 11, 7, 3, 2, 1, 0])
  expect round.marks == marks_from("...A/...A/AoAA/....")
}

test "a whole drag is one step to undo, and so is starting over" {
  var round = first_lesson()
  drag(edit round, [8, 9, 8])
  round.start_over()
  round.undo()
  expect round.marks == marks_from("..../..../AA../....")
  round.undo()
  expect round.is_blank() and not round.can_undo()
  round.redo()
  expect round.marks == marks_from("..../..../AA../....")
}

test "a drag that's canceled or undone partway leaves nothing, and paints no more" {
  var round = first_lesson()
  round.begin_stroke(8, :awning)
  if each(true, false) { round.cancel_stroke() } else { round.undo() }
  round.extend_stroke([9])
  expect round.is_blank() and not round.can_undo()
}

test "a round is solved once the drag ends, and then takes no more marks" {
  var round = first_lesson()
  round.begin_stroke(4, :awning)
  round.extend_stroke([8, 9, 10])
  expect not round.is_solved()
  round.end_stroke()
  expect round.is_solved()
  drag(edit round, [4])
  round.mark(3, :awning)
  expect round.marks == marks_from("..../A.../AAA./....")
}

test "saved marks that aren't on paving are dropped, and the rest are kept" {
  round = Round(first_lesson().puzzle, marks_from("AAoo/A.../..../..A."))
  expect round.marks == marks_from("...o/A.../..../....")
}
