// Solves a district as a person would, one cell at a time and with a reason for each. It supposes a
// mark, and if that breaks a clue at once, the cell has to be the other way.
import ./clues { Outlook, Reading, is_dead_end, is_solution, read_sign }
import ./district { District, Sign }
import ./forecast { Goal }
import ./marks { Mark, can_become }

// From the easiest: counting a street, following routes to the station, and following them just as
// far as another person.
pub type Method = counting | routes | relays

// The clue that the other mark would break, and how that clue would read then.
pub type Reason = sign(sign: Sign) | person(cell: Int, reading: Reading, goal: Goal)

pub data Deduction { cell: Int, mark: Mark, reason: Reason }

// Whether every solution that was still possible before a change is possible after it.
pub spec fn keeps_solutions(district: District, before: [Mark], after: [Mark]) -> Bool {
  every answer: [Bool] {
    if is_solution(district, answer) and can_become(district, before, answer) {
      can_become(district, after, answer)
    }
  }
}

// The next cell that can be decided, by the easiest method that decides one.
pub fn next_deduction(district: District, marks: [Mark]) -> Deduction? {
  require marks.size == district.lots.size
  claim if result is some(step) {
    district.has(step.cell)
      and district.lots[step.cell] == :paving
      and step.mark != :undecided
      and keeps_solutions(district, marks, marks.with_item_at(step.cell, step.mark))
  }

  for method in Method.all {
    for cell in 0..marks.size {
      if deduce(district, marks, cell, method) is some(step) { return step }
    }
  }

  none
}

// Decides every cell that these methods can.
pub fn deduce_all(district: District, edit marks: List<Mark>, methods: [Method]) {
  require marks.size == district.lots.size
  claim marks.size == old marks.size and keeps_solutions(district, old marks, marks)

  var is_stuck = false
  while not is_stuck {
    is_stuck = not deduce_once_over(district, edit marks, methods)
  }
}

// Tries each cell in turn, and returns whether any was decided.
fn deduce_once_over(district: District, edit marks: List<Mark>, methods: [Method]) -> Bool {
  require marks.size == district.lots.size
  claim marks.size == old marks.size and keeps_solutions(district, old marks, marks)

  var has_decided = false
  for cell in 0..marks.size {
    for method in methods {
      if deduce(district, marks, cell, method) is some(step) {
        marks[cell] = step.mark
        has_decided = true
      }
    }
  }

  has_decided
}

fn deduce(district: District, marks: [Mark], cell: Int, method: Method) -> Deduction? {
  require marks.size == district.lots.size, district.has(cell)
  claim if result is some(step) {
    step.cell == cell and keeps_solutions(district, marks, marks.with_item_at(cell, step.mark))
  }

  if district.lots[cell] != :paving or marks[cell] != :undecided { return none }

  var trial: List<Mark> = copy marks
  trial[cell] = :awning
  if broken_clue(district, trial, method) is some(reason) {
    return Deduction { cell, mark: :open, reason }
  }

  trial[cell] = :open
  Deduction { cell, mark: :awning, reason: try broken_clue(district, trial, method) }
}

fn broken_clue(district: District, marks: [Mark], method: Method) -> Reason? {
  require marks.size == district.lots.size
  claim if result is not none { is_dead_end(district, marks) }

  if method == :counting {
    for sign in district.signs {
      if read_sign(district, marks, sign).verdict() == :broken { return :sign(sign) }
    }

    return none
  }

  goal = if method == :routes { Goal.station } else { Goal.station_or_person }
  outlook = Outlook(district, marks, goal)
  for cell, lot in district.lots {
    if lot is not :person(_) { continue }
    reading = outlook.read_person(cell)
    if reading.verdict() == :broken { return :person(cell, reading, goal) }
  }

  none
}
