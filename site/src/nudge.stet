// A nudge points out a wrong mark, or else the next cell that can be worked out and why.
import ./clues { Outlook, Reading, is_solution }
import ./district { District, Sign }
import ./forecast { Goal }
import ./marks { Mark, fewest_awnings }
import ./names { cell_name, person_name, street_name }
import ./puzzle { Puzzle }
import ./solver { Deduction, Reason, next_deduction }

// `pointer` only says where to look, and `explanation` gives the cell away. A wrong mark has no
// reason. `shortcut` is the route that an awning would make too dry, if that's the trouble.
pub data Nudge {
  cell: Int,
  mark: Mark,
  pointer: Text,
  explanation: Text,
  reason: Reason? = none,
  shortcut: List<Int> = [],
}

// Gives none if there's nothing left to decide.
pub fn nudge_for(puzzle: Puzzle, marks: [Mark]) -> Nudge? {
  require marks.size == puzzle.answer.size

  // Whatever the player has marked, following a nudge never leads them wrong.
  claim if result is some(nudge) {
    puzzle.district.has(nudge.cell) and nudge.mark == puzzle.right_mark(nudge.cell)
  }

  // There's a nudge until all of the paving is rightly marked, so an unsolved map always has one.
  claim (result is none) == every cell, lot in puzzle.district.lots {
    if lot == :paving { marks[cell] == puzzle.right_mark(cell) }
  }

  claim if result is none {
    is_solution(puzzle.district, fewest_awnings(puzzle.district, marks))
  }

  // Its mark is one that the player can make, and hasn't.
  claim if result is some(nudge) {
    puzzle.district.lots[nudge.cell] == :paving and marks[nudge.cell] != nudge.mark
  }

  // The clue that it points to is one that the other mark would break.
  claim if result is some(nudge) and nudge.reason is some(reason) {
    reason.is_true(puzzle.district, marks.with_item_at(nudge.cell, nudge.mark.opposite()))
  }

  // Wrong marks come first, and the player is told just how many there are.
  spec wrong = range_list(0, marks.size).count(cell => puzzle.is_wrong(marks, cell))
  claim if wrong > 0 {
    result is some(nudge)
      and puzzle.is_wrong(marks, nudge.cell)
      and nudge.pointer == "You have {wrong.with_noun("wrong mark", "wrong marks")}."
  }

  // A player who has made no mistake is always pointed to a clue.
  claim if result is some(nudge) { (nudge.reason is none) == (wrong > 0) }

  mistakes = puzzle.mistakes(marks)
  if mistakes.first() is some(cell) { return correction(puzzle, cell, mistakes.size) }
  explain(puzzle.district, marks, try next_deduction(puzzle.district, marks))
}

fn correction(puzzle: Puzzle, cell: Int, count: Int) -> Nudge {
  truth = if puzzle.answer[cell] { "has an awning" } else { "is open" }
  Nudge {
    cell,
    mark: puzzle.right_mark(cell),
    pointer: "You have {count.with_noun("wrong mark", "wrong marks")}.",
    explanation: "The mark on {cell_name(puzzle.district, cell)} is wrong. That cell {truth}.",
  }
}

fn explain(district: District, marks: [Mark], step: Deduction) -> Nudge {
  var nudge = Nudge {
    cell: step.cell,
    mark: step.mark,
    pointer: "",
    explanation: "",
    reason: step.reason,
  }

  place = cell_name(district, step.cell)
  match step.reason {
    :sign(sign) => {
      nudge.pointer = "Count along {street_name(sign.street)}."
      nudge.explanation = by_counting(sign, place, step.mark)
    }
    :person(cell, reading, goal) => {
      name = person_name(district, cell)
      nudge.pointer = pointer_to(name, goal)
      if reading.wanted < reading.low {
        nudge.explanation = too_wet(name, place, reading, goal)
      } else {
        nudge.shortcut = [cell] + shortcut_under(district, marks, step.cell, cell, goal)
        nudge.explanation = too_dry(district, nudge.shortcut, place, reading)
      }
    }
  }

  nudge
}

fn pointer_to(name: Str, goal: Goal) -> Text {
  match goal {
    :station => "Look at {name}'s ways to the station."
    :station_or_person => "Compare {name}'s number with those of the people nearby."
  }
}

fn by_counting(sign: Sign, place: Str, mark: Mark) -> Text {
  street = street_name(sign.street)
  awnings = sign.awnings.with_noun("awning", "awnings")
  if mark == :awning {
    return "{street} has only just enough room for its {awnings}, so {place} has one."
  }

  if sign.awnings == 0 { return "{street} has no awnings, so {place} is open." }
  "{street} already has its {awnings}, so {place} is open."
}

fn too_wet(name: Str, place: Str, reading: Reading, goal: Goal) -> Text {
  lead = if goal == :station {
    ""
  } else {
    "Going by way of another person costs 1 for their spot, plus their number. "
  }

  "{lead}If {place} were open, {name} could do no better than {reading.low}, which is wetter than {reading.wanted}. So {place} has an awning."
}

fn too_dry(district: District, shortcut: [Int], place: Str, reading: Reading) -> Text {
  end = shortcut[shortcut.size - 1]
  journey = match district.lots[end] {
    :person(number) => "reach {person_name(district, end)}'s spot for {reading.high - number} and follow them home for {number}, making {reading.high}"
    else => "reach the station for {reading.high}"
  }

  "With an awning on {place}, {person_name(district, shortcut[0])} could {journey}. That's drier than {reading.wanted}, so {place} is open."
}

// A person's way if `covered` had an awning, even with every other undecided cell open.
fn shortcut_under(
  district: District,
  marks: [Mark],
  covered: Int,
  from: Int,
  goal: Goal,
) -> List<Int> {
  var trial: List<Mark> = copy marks
  trial[covered] = :awning
  Outlook(district, trial, goal).worst.walk_to_goal(from)
}
