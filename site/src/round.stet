// One go at a puzzle: the marks so far, how they're painted, and how they're undone.
import extra/undo
import ./clues
import ./district { District }
import ./marks { Mark, blank_marks }
import ./puzzle { Puzzle }

// The mark that a click puts on an undecided cell.
pub type Brush = awning | open

pub fn Brush.other(self) -> Brush {
  if self == :awning { :open } else { :awning }
}

table mark_after(brush: Brush, mark: Mark) -> Mark {
  :awning | :undecided => :awning
  :awning | :awning    => :open
  :open   | :undecided => :open
  :open   | :open      => :awning
  _       | _          => :undecided
}

// A drag makes the same change as its first cell had, and only to cells that were marked as that
// one was. So it never paints over other work. `before` has the marks from when it began.
data Stroke { from: Mark, to: Mark, last_cell: Int, before: List<Mark> }

pub type Round {
  pub readonly puzzle: Puzzle,
  pub readonly marks: List<Mark>,
  history: undo.History<List<Mark>> = undo.History<List<Mark>>.new(),
  stroke: Stroke? = none,
}

// Saved marks that don't fit the map are dropped.
pub fn Round.new(puzzle: Puzzle, saved: [Mark] = []) -> Round {
  if saved.size == puzzle.district.lots.size { return Round { puzzle, marks: saved } }
  Round { puzzle, marks: blank_marks(puzzle.district) }
}

pub fn Round.is_painting(self) -> Bool { @stroke is not none }

// A stroke that's only passing through the answer doesn't count.
pub fn Round.is_solved(self) -> Bool {
  not @is_painting() and clues.is_solved(@puzzle.district, @marks)
}

pub fn Round.is_blank(self) -> Bool { @marks.all(mark => mark == :undecided) }

fn Round.can_mark(self, cell: Int) -> Bool {
  @puzzle.district.lots[cell] == :paving and not @is_solved()
}

pub fn Round.begin_stroke(edit self, cell: Int, brush: Brush) {
  @end_stroke()
  if not @can_mark(cell) { return }

  to = mark_after(brush, @marks[cell])
  @stroke = Stroke { from: @marks[cell], to, last_cell: cell, before: @marks }
  @marks[cell] = to
}

pub fn Round.extend_stroke(edit self, to: Int) {
  edit stroke = @stroke else return
  district = @puzzle.district
  for cell in cells_passed(district, stroke.last_cell, to) {
    if district.lots[cell] == :paving and @marks[cell] == stroke.from { @marks[cell] = stroke.to }
  }

  stroke.last_cell = to
}

// A quick drag along a street skips cells, which are painted all the same.
fn cells_passed(district: District, from: Int, to: Int) -> List<Int> {
  between = district.cells().filter(cell => min(from, to) <= cell <= max(from, to))
  if district.row(from) == district.row(to) { return between }
  if district.column(from) != district.column(to) { return [to] }
  between.filter(cell => district.column(cell) == district.column(to))
}

pub fn Round.end_stroke(edit self) {
  if @stroke.take() is some(stroke) { @history.record(stroke.before) }
}

pub fn Round.cancel_stroke(edit self) {
  if @stroke.take() is some(stroke) { @marks = stroke.before }
}

pub fn Round.mark(edit self, cell: Int, mark: Mark) {
  @end_stroke()
  if @can_mark(cell) { @history.change(edit @marks, marks => marks[cell] = mark) }
}

// This can be undone, so the page needn't ask first.
pub fn Round.start_over(edit self) {
  @end_stroke()
  @history.change(edit @marks, marks => marks.fill(:undecided))
}

pub fn Round.can_undo(self) -> Bool { @history.can_undo() }

pub fn Round.can_redo(self) -> Bool { @history.can_redo() }

pub fn Round.undo(edit self) {
  @end_stroke()
  @history.undo(edit @marks)
}

pub fn Round.redo(edit self) {
  @end_stroke()
  @history.redo(edit @marks)
}
