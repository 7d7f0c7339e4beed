// The words in which the claims about fairness are put.
part of fairness

spec fn is_walled_in(draft: Draft, cell: Int) -> Bool {
  draft.plots.get(cell) == Plot.person and draft.is_cut_off(cell)
}

// Whether a player who makes no mistake can be left with just these cells undecided, and no nudge
// to give, and is never left with any other.
spec fn are_unclear(district: District, answer: [Bool], cells: [Int]) -> Bool {
  can_be_left = any marks: [Mark] {
    is_stuck(district, answer, marks)
      and every cell: Int { cells.has(cell) == is_undecided(district, marks, cell) }
  }

  can_be_left and every marks: [Mark] {
    if is_stuck(district, answer, marks) {
      every cell: Int {
        if is_undecided(district, marks, cell) { cells.has(cell) }
      }
    }
  }
}

spec fn is_stuck(district: District, answer: [Bool], marks: [Mark]) -> Bool {
  can_become(district, marks, answer) and nothing_follows(district, marks)
}
