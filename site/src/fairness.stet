// Judges whether a draft would be a fair puzzle.
import ./clues { is_solution }
import ./district { District }
import ./draft { Clue, Draft, Plot }
import ./marks { Mark, blank_marks, can_become, count_undecided, is_undecided }
import ./names { cell_name, person_name }
import ./puzzle { Puzzle, needs_no_guess }
import ./solver { Method, deduced_from, nothing_follows }

part lemmas/fairness

// A draft gets the first of these that applies. `unclear` has the cells to ring.
pub type Fairness = no_person | walled_in(cell: Int) | no_awning | unclear(cells: List<Int>) | fair

// What's wrong with a draft, as far as can be told without solving it.
pub fn plain_fault(draft: Draft) -> Fairness? {
  spec has_person = draft.plots.has(:person)
  spec can_all_leave = every cell in 0..draft.plots.size { not is_walled_in(draft, cell) }
  claim (result == Fairness.no_person) == not has_person
  claim (result is some(:walled_in(_))) == not can_all_leave
  claim if result is some(:walled_in(cell)) {
    is_walled_in(draft, cell) and every earlier in 0..cell { not is_walled_in(draft, earlier) }
  }

  claim (result == Fairness.no_awning)
    == (has_person and can_all_leave and not draft.plots.has(:awning))
  claim (result is none) == (has_person and can_all_leave and draft.plots.has(:awning))

  if not draft.plots.has(:person) { return :no_person }
  for cell, number in draft.numbers() {
    if draft.plots[cell] == :person and number is none { return :walled_in(cell) }
  }

  if draft.plots.has(:awning) { none } else { :no_awning }
}

pub fn judge(draft: Draft) -> Fairness {
  claim if plain_fault(draft) is some(fault) {
    result == fault
  } else {
    result is :unclear(_) | :fair
  }

  claim if result is :unclear(cells) { not cells.is_empty() }

  claim if plain_fault(draft) is none { result.rings() == unclear_cells(draft.district()) }

  // A friend is never sent a puzzle with any answer but the maker's.
  claim if result == :fair and Puzzle.of(draft.district()) returns opened {
    opened?.answer == draft.awnings()
  }

  if plain_fault(draft) is some(fault) { return fault }

  district = draft.district()
  cells = unclear_cells(district)
  prove if cells.is_empty() { needs_no_guess(district, draft.awnings()) }
  if cells.is_empty() { :fair } else { :unclear(cells) }
}

// The clue that leaves the fewest rings, or none if no clue leaves fewer than there are.
pub fn best_clue(draft: Draft) -> Clue? {
  claim if result is some(clue) { draft.has_room_for(clue) }

  if plain_fault(draft) is not none { return none }

  known = deduced_marks(draft.district())
  var best: Clue? = none, fewest = count_undecided(draft.district(), known)
  for clue in draft.spare_clues() {
    left = count_left(draft.with_clue(clue).district(), known)
    if left < fewest { (best, fewest) = (clue, left) }
  }

  best
}

// This is tried for up to 77 clues, so it takes two shortcuts. It goes on from the marks that were
// known without the clue, and it leaves out routes, since relays decide every cell that those do.
fn count_left(district: District, known: [Mark]) -> Int {
  count_undecided(district, deduced_from(district, known, [:counting, :relays]))
}

// The marks that a player would end with by following every nudge.
fn deduced_marks(district: District) -> List<Mark> {
  deduced_from(district, blank_marks(district), Method.all)
}

fn unclear_cells(district: District) -> List<Int> {
  claim every answer: [Bool] {
    if is_solution(district, answer) { are_unclear(district, answer, result) }
  }

  marks = deduced_marks(district)
  district.cells().filter(cell => district.lots[cell] == :paving and marks[cell] == :undecided)
}

pub fn Fairness.rings(self) -> List<Int> {
  if self is :unclear(cells) { cells } else { [] }
}

pub fn Fairness.words(self, draft: Draft) -> Text {
  match self {
    :no_person => "Add a person."
    :walled_in(cell) => {
      plan = draft.plan()
      "{person_name(plan, cell)} at {cell_name(plan, cell)} can't reach the station."
    }
    :no_awning => "Add an awning."
    :unclear(cells) => "{cells.size.with_noun("cell", "cells")} can't be worked out."
    :fair => "Fair: one solution, and no guessing."
  }
}

// A draft with its fairness, which took a while to work out. The maker may have moved on since.
pub type JudgedDraft { draft: Draft, fairness: Fairness }
  claim @fairness == judge(@draft)

pub fn JudgedDraft.new(draft: Draft) -> JudgedDraft {
  JudgedDraft { draft, fairness: judge(draft) }
}

// It's never passed off as another draft's.
pub fn JudgedDraft.fairness_of(self, draft: Draft) -> Fairness? {
  claim result == if draft == @draft { some(judge(draft)) } else { none }

  if draft == @draft { @fairness } else { none }
}
