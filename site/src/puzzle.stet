import ./clues { is_solution, is_solved }
import ./district { District }
import ./marks { Mark, blank_marks, can_become, fewest_awnings, is_undecided, most_awnings }
import ./solver { Method, deduced_from, nothing_follows }

// A district that has exactly one solution. The page only ever plays one of these.
pub type Puzzle { pub readonly district: District, pub readonly answer: List<Bool> }
  claim is_solution(@district, @answer)
  claim every other: [Bool] {
    if is_solution(@district, other) { other == @answer }
  }
  // Nobody has to guess, whichever right marks they've made so far.
  claim every marks: [Mark] {
    if can_become(@district, marks, @answer) and nothing_follows(@district, marks) {
      every cell in 0..marks.size { not is_undecided(@district, marks, cell) }
    }
  }

// Whether a player who has made no mistake can only get stuck once every cell is decided.
pub spec fn needs_no_guess(district: District, answer: [Bool]) -> Bool {
  every marks: [Mark] {
    if can_become(district, marks, answer) and nothing_follows(district, marks) {
      every cell in 0..marks.size { not is_undecided(district, marks, cell) }
    }
  }
}

// Gives none unless the district can be solved without guessing.
pub fn Puzzle.of(district: District) -> Puzzle? {
  claim if result is some(puzzle) { puzzle.district == district }
  claim every answer: [Bool] {
    if is_solution(district, answer) and needs_no_guess(district, answer) { result is not none }
  }

  marks = deduced_from(district, blank_marks(district), Method.all)
  answer = fewest_awnings(district, marks)
  if answer != most_awnings(district, marks) or not is_solved(district, marks) { return none }
  Puzzle { district, answer }
}

pub fn Puzzle.right_mark(self, cell: Int) -> Mark {
  if @answer[cell] { :awning } else { :open }
}

// An awning where the solution has none, or an open mark where it has one.
pub spec fn Puzzle.is_wrong(self, marks: [Mark], cell: Int) -> Bool {
  require marks.size == @answer.size

  @district.has(cell)
    and @district.lots[cell] == :paving
    and marks[cell] == if @answer[cell] { Mark.open } else { Mark.awning }
}

// The cells whose marks are wrong, each once and in reading order.
pub fn Puzzle.mistakes(self, marks: [Mark]) -> List<Int> {
  require marks.size == @answer.size
  claim result == range_list(0, marks.size).filter(cell => @is_wrong(marks, cell))

  // The player is told of a mistake just when some mark has to be taken back.
  claim result.is_empty() == can_become(@district, marks, @answer)

  @district.cells().filter(cell => {
    @district.lots[cell] == :paving
      and marks[cell] != :undecided
      and marks[cell] != @right_mark(cell)
  })
}
