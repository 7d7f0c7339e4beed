// Plays long runs of moves on a Round and on a plain model of one. The claims cover each move and
// its undoing. This also covers a deep history.
import random
import ./levels { Level }
import ./marks { Mark }
import ./puzzle { Puzzle }
import ./round { Brush, Round }

// `versions` has the marks after each move, and `at` is the one that's shown.
data Model { puzzle: Puzzle, versions: List<List<Mark>>, at: Int = 0, held: Held? = none }

// A drag that hasn't been let go, and the marks that it has made so far.
data Held { first: Int, marks: List<Mark> }

fn Model.marks(self) -> List<Mark> { @held?.marks else @versions[@at] }

fn Model.is_solved(self) -> Bool {
  @held is none and @marks().map(mark => mark == :awning) == @puzzle.answer
}

fn Model.add_version(edit self, take marks: List<Mark>) {
  if marks == @versions[@at] { return }
  @at += 1
  @versions.truncate(@at)
  @versions.push(marks)
}

fn Model.let_go(edit self) {
  if @held.take() is some(held) { @add_version(held.marks) }
}

fn Model.marked(self, cell: Int, mark: Mark) -> List<Mark>? {
  if @puzzle.district.lots[cell] != :paving or @is_solved() { return none }
  var marks = @marks()
  marks[cell] = mark
  marks
}

fn Model.press(edit self, cell: Int, brush: Brush) {
  turn = if brush == :awning { 1 } else { 2 }
  marks = @marked(cell, Mark.all[(Int(@marks()[cell]) + turn) % 3]) else return
  @held = Held { first: cell, marks }
}

fn Model.drag_over(edit self, passed: [Int]) {
  edit held = @held else return
  before = @versions[@at]
  for cell in passed {
    if @puzzle.district.lots[cell] == :paving and before[cell] == before[held.first] {
      held.marks[cell] = held.marks[held.first]
    }
  }
}

type Step = press | drag | let_go | cancel | mark | solve | start_over | undo | redo

test "a round agrees with a plain list of versions" (seed: u32) {
  var rng = random.new(seed)
  puzzle = Level.lesson(5).puzzle()
  blank = puzzle.answer.map(_ => Mark.undecided)
  var round = Round(puzzle), model = Model { puzzle, versions: [blank] }

  // Some steps are drawn more often, so that drags and runs of Undo get long.
  steps = Step.all[..] + [Step.drag, :drag, :drag, :press, :undo, :undo, :redo]
  for _ in 0..100 {
    (step, cell) = (steps[rng.below(steps.size)], rng.below(blank.size))
    if step is not :drag | :cancel { model.let_go() }
    match step {
      :press => {
        brush = Brush.all[rng.below(2)]
        round.begin_stroke(cell, brush)
        model.press(cell, brush)
      }
      :drag => {
        passed = List.filled_by(rng.below(5), _ => rng.below(blank.size))
        round.extend_stroke(passed)
        model.drag_over(passed)
      }
      :let_go => round.end_stroke()
      :cancel => {
        round.cancel_stroke()
        model.held = none
      }
      :mark => mark_both(edit round, edit model, cell, Mark.all[rng.below(3)])
      :solve => for at, is_covered in puzzle.answer {
        mark_both(edit round, edit model, at, if is_covered { :awning } else { :undecided })
      }
      :start_over => {
        round.start_over()
        model.add_version(blank)
      }
      :undo => {
        round.undo()
        model.at = max(model.at - 1, 0)
      }
      :redo => {
        round.redo()
        model.at = min(model.at + 1, model.versions.size - 1)
      }
    }

    expect round.marks == model.marks() and round.is_solved() == model.is_solved()
    expect round.is_painting() == (model.held is not none)
    expect round.is_blank() == (model.marks() == blank)
    expect round.can_undo() == (model.at > 0)
    expect round.can_redo() == (model.at < model.versions.size - 1)
  }
}

fn mark_both(edit round: Round, edit model: Model, cell: Int, mark: Mark) {
  round.mark(cell, mark)
  model.add_version(model.marked(cell, mark) else return)
}
