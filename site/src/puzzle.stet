import ./clues { is_solution, is_solved }
import ./district { District }
import ./marks { Mark, blank_marks, can_become, fewest_awnings, most_awnings }
import ./solver { Method, deduce_all }

// A district that has exactly one solution. The page only ever plays one of these.
pub type Puzzle { pub readonly district: District, pub readonly answer: List<Bool> }
  claim is_solution(@district, @answer)
  claim every other: [Bool] {
    if is_solution(@district, other) { other == @answer }
  }

// Gives none unless the district can be solved without guessing.
pub fn Puzzle.of(district: District) -> Puzzle? {
  claim if result is some(puzzle) { puzzle.district == district }

  var marks = blank_marks(district)
  deduce_all(district, edit marks, Method.all)
  answer = fewest_awnings(district, marks)
  if answer != most_awnings(district, marks) or not is_solved(district, marks) { return none }
  Puzzle { district, answer }
}

pub fn Puzzle.right_mark(self, cell: Int) -> Mark {
  if @answer[cell] { :awning } else { :open }
}

// The cells whose marks are wrong.
pub fn Puzzle.mistakes(self, marks: [Mark]) -> List<Int> {
  require marks.size == @answer.size
  claim every cell in result { @district.has(cell) }
  claim if result.is_empty() { can_become(@district, marks, @answer) }

  @district.cells().filter(cell => marks[cell] != :undecided and marks[cell] != @right_mark(cell))
}
