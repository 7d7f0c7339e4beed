// The rules that span several calls. Each function makes the calls on a copy of any round, and
// claims that the rule held. The page never runs them.
part of round

pub data Drag { first: Int, rest: List<List<Int>>, brush: Brush }

// A drag that's `held` hasn't been let go yet.
pub type Move = drag(Drag) | held(Drag) | mark(cell: Int, mark: Mark) | start_over

// A stroke that's canceled leaves the marks, and what can be undone and redone, just as they were.
pub fn canceling_changes_nothing(before: Round, drag: Drag) -> ProofOnly<Bool> {
  require not before.is_painting()
  claim result

  var round = copy before
  hold(edit round, drag)
  round.cancel_stroke()
  proof_only(identical(round, before))
}

// Undo takes back the whole of a move, and Redo makes it again.
pub fn undo_takes_back(before: Round, move: Move) -> Bool {
  require not before.is_painting()
  claim result

  var round = copy before
  make(edit round, move)
  after = copy round.marks
  if after == before.marks { return true }

  // The button is only sure to be on once a drag is let go, though the key works before that.
  if not round.is_painting() and not round.can_undo() { return false }
  round.undo()
  if round.marks != before.marks or not round.can_redo() { return false }
  round.redo()
  round.marks == after
}

// However far back the player has gone, Redo reverses an Undo.
pub fn redo_reverses_undo(before: Round) -> Bool {
  require before.can_undo()
  claim result

  var round = copy before
  round.undo()
  round.redo()
  round.marks == before.marks
}

fn make(edit round: Round, move: Move) {
  match move {
    :drag(drag) => {
      hold(edit round, drag)
      round.end_stroke()
    }
    :held(drag) => hold(edit round, drag)
    :mark(cell, mark) => round.mark(cell, mark)
    :start_over => round.start_over()
  }
}

fn hold(edit round: Round, drag: Drag) {
  require not round.is_painting()
  claim identical(round.history, old round.history) and identical(round.puzzle, old round.puzzle)
  claim (round.stroke?.before else round.marks) == old round.marks

  round.begin_stroke(drag.first, drag.brush)
  for passed in drag.rest { round.extend_stroke(passed) }
}
