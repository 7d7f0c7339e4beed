// Solves a district as a person would, one cell at a time and with a reason for each. It supposes a
// mark, and if that breaks a clue at once, the cell has to be the other way.
import ./clues { Outlook, Reading, breaks_number, breaks_sign, is_dead_end, is_solution, read_sign }
import ./district { District, Sign }
import ./forecast { Goal }
import ./marks { Mark, builds_on, can_become, is_undecided }

part lemmas/solver

// From the easiest: counting a street, following routes to the station, and following them just as
// far as another person.
pub type Method = counting | routes | relays

// The clue that the other mark would break, and how that clue would read then.
pub type Reason = sign(sign: Sign) | person(cell: Int, reading: Reading, goal: Goal)

pub data Deduction { cell: Int, mark: Mark, reason: Reason }

// Whether the clue that it names is on the map, and these marks break it in the way that it says.
pub spec fn Reason.is_true(self, district: District, marks: [Mark]) -> Bool {
  require marks.size == district.lots.size

  match self {
    :sign(sign) => district.signs.has(sign) and breaks_sign(district, marks, sign)
    :person(cell, reading, goal) => breaks_number(district, marks, cell, goal)
      and reading.is_of_person(district, marks, cell, goal)
  }
}

// Whether every solution that was still possible before a change is possible after it.
pub spec fn keeps_solutions(district: District, before: [Mark], after: [Mark]) -> Bool {
  every answer: [Bool] {
    if is_solution(district, answer) and can_become(district, before, answer) {
      can_become(district, after, answer)
    }
  }
}

// Whether this method finds a clue that the marks break.
pub spec fn breaks_clue(district: District, marks: [Mark], method: Method) -> Bool {
  require marks.size == district.lots.size

  match method {
    :counting => any sign in district.signs { breaks_sign(district, marks, sign) }
    :routes => any cell in 0..marks.size { breaks_number(district, marks, cell, :station) }
    :relays => any cell in 0..marks.size {
      breaks_number(district, marks, cell, :station_or_person)
    }
  }
}

// Whether either mark could go on this cell, for all that this method can tell.
pub spec fn allows_both(district: District, marks: [Mark], cell: Int, method: Method) -> Bool {
  require marks.size == district.lots.size, district.has(cell)

  not breaks_clue(district, marks.with_item_at(cell, :awning), method)
    and not breaks_clue(district, marks.with_item_at(cell, :open), method)
}

// Whether any further mark would be a guess.
pub spec fn nothing_follows(district: District, marks: [Mark]) -> Bool {
  marks.size == district.lots.size and every cell in 0..marks.size {
    every method: Method {
      if is_undecided(district, marks, cell) { allows_both(district, marks, cell, method) }
    }
  }
}

// Whether anyone who goes on from `before` until nothing follows, in whatever order and with no
// mistake, makes every mark in `after`.
pub spec fn leads_to(district: District, before: [Mark], after: [Mark]) -> Bool {
  every last: [Mark] {
    if builds_on(district, last, before)
        and not is_dead_end(district, last)
        and nothing_follows(district, last) {
      builds_on(district, last, after)
    }
  }
}

// The next cell that can be decided, by the easiest method that decides one.
pub fn next_deduction(district: District, marks: [Mark]) -> Deduction? {
  require marks.size == district.lots.size
  claim if result is some(step) {
    district.has(step.cell)
      and is_undecided(district, marks, step.cell)
      and step.mark != :undecided
      and keeps_solutions(district, marks, marks.with_item_at(step.cell, step.mark))
  }

  claim if result is some(step) {
    step.reason.is_true(district, marks.with_item_at(step.cell, step.mark.opposite()))
  }

  claim (result is none) == nothing_follows(district, marks)

  for tried, method in Method.all {
    invariant every easier in Method.all[..tried] {
      decides_none(district, marks, easier, marks.size)
    }

    for cell in 0..marks.size {
      invariant decides_none(district, marks, method, cell)

      if deduce(district, marks, cell, method) is some(step) { return step }
    }
  }

  none
}

// The marks that follow from `known`. The page runs this as Wasm, which can't edit its marks.
export fn deduced_from(district: District, known: [Mark], methods: [Method]) -> List<Mark> {
  require known.size == district.lots.size
  claim result.size == known.size and keeps_solutions(district, known, result)
  claim leads_to(district, known, result)
  claim if methods == Method.all { nothing_follows(district, result) }

  var marks: List<Mark> = copy known
  deduce_all(district, edit marks, methods)
  marks
}

// Decides every cell that these methods can.
pub fn deduce_all(district: District, edit marks: List<Mark>, methods: [Method]) {
  require marks.size == district.lots.size
  claim marks.size == old marks.size and keeps_solutions(district, old marks, marks)
  claim leads_to(district, old marks, marks)
  claim if methods == Method.all { nothing_follows(district, marks) }

  var is_stuck = false
  while not is_stuck {
    is_stuck = not deduce_once_over(district, edit marks, methods)
  }
}

// Tries each cell in turn, and returns whether any was decided.
fn deduce_once_over(district: District, edit marks: List<Mark>, methods: [Method]) -> Bool {
  require marks.size == district.lots.size
  claim marks.size == old marks.size and keeps_solutions(district, old marks, marks)
  claim leads_to(district, old marks, marks)
  claim result or every method in methods { decides_none(district, marks, method, marks.size) }

  var has_decided = false
  for cell in 0..marks.size {
    for tried, method in methods {
      invariant has_decided or every other in methods { decides_none(district, marks, other, cell) }
      invariant has_decided
        or every other in methods[..tried] { decides_none(district, marks, other, cell + 1) }

      if deduce(district, marks, cell, method) is some(step) {
        marks[cell] = step.mark
        has_decided = true
      }
    }
  }

  has_decided
}

fn deduce(district: District, marks: [Mark], cell: Int, method: Method) -> Deduction? {
  require marks.size == district.lots.size, district.has(cell)
  claim if result is some(step) {
    step.cell == cell and keeps_solutions(district, marks, marks.with_item_at(cell, step.mark))
  }

  claim if result is some(step) {
    leads_to(district, marks, marks.with_item_at(cell, step.mark))
  }

  claim if result is some(step) {
    step.reason.is_true(district, marks.with_item_at(cell, step.mark.opposite()))
  }

  claim (result is not none)
    == (is_undecided(district, marks, cell) and not allows_both(district, marks, cell, method))

  if district.lots[cell] != :paving or marks[cell] != :undecided { return none }

  var trial: List<Mark> = copy marks
  trial[cell] = :awning
  if broken_clue(district, trial, method) is some(reason) {
    proof forced_mark_is_made(district, marks, cell, :open, :awning, method)
    return Deduction { cell, mark: :open, reason }
  }

  trial[cell] = :open
  reason = try broken_clue(district, trial, method)
  proof forced_mark_is_made(district, marks, cell, :awning, :open, method)
  Deduction { cell, mark: :awning, reason }
}

fn broken_clue(district: District, marks: [Mark], method: Method) -> Reason? {
  require marks.size == district.lots.size
  claim if result is not none { is_dead_end(district, marks) }
  claim if result is some(reason) { reason.is_true(district, marks) }
  claim (result is not none) == breaks_clue(district, marks, method)
  claim every later: [Mark] {
    if result is not none and builds_on(district, later, marks) {
      breaks_clue(district, later, method)
    }
  }

  if method == :counting {
    for sign in district.signs {
      if read_sign(district, marks, sign).verdict() == :broken { return :sign(sign) }
    }

    return none
  }

  goal = if method == :routes { Goal.station } else { Goal.station_or_person }
  outlook = Outlook(district, marks, goal)
  for cell, lot in district.lots {
    if lot is not :person(_) { continue }
    reading = outlook.read_person(cell)
    if reading.verdict() == :broken { return :person(cell, reading, goal) }
  }

  none
}
