// One go at a puzzle: the marks so far, how they're painted, and how they're undone.
import extra/undo
import ./clues
import ./marks { Mark, blank_marks, fewest_awnings, fits_map, on_paving }
import ./puzzle { Puzzle }

part lemmas/round

// The mark that a click puts on an undecided cell.
pub type Brush = awning | open

pub fn Brush.other(self) -> Brush {
  if self == :awning { :open } else { :awning }
}

table mark_after(brush: Brush, mark: Mark) -> Mark {
  :awning | :undecided => :awning
  :awning | :awning    => :open
  :open   | :undecided => :open
  :open   | :open      => :awning
  _       | _          => :undecided
}

// A drag makes the same change as its first cell had, and only to cells that were marked as that
// one was. So it never paints over other work. `before` has the marks from when it began.
data Stroke { from: Mark, to: Mark, before: List<Mark> }

pub type Round {
  pub readonly puzzle: Puzzle,
  pub readonly marks: List<Mark>,
  history: undo.History<List<Mark>> = undo.History<List<Mark>>.new(),
  stroke: Stroke? = none,
}
  // Only paving is ever marked.
  claim fits_map(@puzzle.district, @marks)
  claim if @stroke is some(stroke) { fits_map(@puzzle.district, stroke.before) }

  // A drag never paints over other work.
  claim if @stroke is some(stroke) {
    every cell, mark in stroke.before {
      @marks[cell] == mark or (mark == stroke.from and @marks[cell] == stroke.to)
    }
  }

  claim @history.max_steps > 0
  claim every method { identical(@puzzle, old @puzzle) }

  // A solved map takes no more marks.
  claim every method except [start_over, undo, redo] {
    if (old self).shows_answer() { @marks == old @marks }
  }

pub spec fn Round.shows_answer(self) -> Bool {
  @stroke is none and fewest_awnings(@puzzle.district, @marks) == @puzzle.answer
}

// Saved marks that don't fit the map are dropped.
pub fn Round.new(puzzle: Puzzle, saved: [Mark] = []) -> Round {
  claim identical(result.puzzle, puzzle)
  claim if fits_map(puzzle.district, saved) { result.marks == saved }

  // One stray mark doesn't cost the player the others.
  claim if saved.size == puzzle.district.lots.size {
    every cell, lot in puzzle.district.lots {
      if lot == :paving { result.marks[cell] == saved[cell] }
    }
  }

  if saved.size == puzzle.district.lots.size {
    return Round { puzzle, marks: on_paving(puzzle.district, saved) }
  }

  Round { puzzle, marks: blank_marks(puzzle.district) }
}

pub fn Round.is_painting(self) -> Bool { @stroke is not none }

// A stroke that's only passing through the answer doesn't count.
pub fn Round.is_solved(self) -> Bool {
  claim result == @shows_answer()

  not @is_painting() and clues.is_solved(@puzzle.district, @marks)
}

pub fn Round.is_blank(self) -> Bool { @marks.all(mark => mark == :undecided) }

// Whether this is paving, on a map that wouldn't be solved if any stroke ended now.
pub spec fn Round.accepts(self, cell: Int) -> Bool {
  @puzzle.district.lots.get(cell) is some(:paving)
    and fewest_awnings(@puzzle.district, @marks) != @puzzle.answer
}

fn Round.can_mark(self, cell: Int) -> Bool {
  @puzzle.district.lots[cell] == :paving and not @is_solved()
}

pub fn Round.begin_stroke(edit self, cell: Int, brush: Brush) {
  claim @marks
    == if (old self).accepts(cell) {
      (old @marks).with_item_at(cell, mark_after(brush, old @marks[cell]))
    } else {
      old @marks
    }

  @end_stroke()
  if not @can_mark(cell) { return }

  to = mark_after(brush, @marks[cell])
  @stroke = Stroke { from: @marks[cell], to, before: @marks }
  @marks[cell] = to
}

pub fn Round.extend_stroke(edit self, passed: [Int]) {
  // It marks each cell that was passed and that it may mark, and no other.
  claim every cell, was in old @marks {
    @marks[cell] == match old @stroke {
      some(stroke)
        if passed.has(cell) and @puzzle.district.lots[cell] == :paving and was == stroke.from =>
          stroke.to
      else => was
    }
  }

  stroke = @stroke else return
  for cell in passed {
    if @puzzle.district.lots[cell] == :paving and @marks[cell] == stroke.from {
      @marks[cell] = stroke.to
    }
  }
}

pub fn Round.end_stroke(edit self) {
  if @stroke.take() is some(stroke) { @history.record(stroke.before) }
}

pub fn Round.cancel_stroke(edit self) {
  if @stroke.take() is some(stroke) { @marks = stroke.before }
}

pub fn Round.mark(edit self, cell: Int, mark: Mark) {
  claim @marks
    == if (old self).accepts(cell) { (old @marks).with_item_at(cell, mark) } else { old @marks }

  @end_stroke()
  if @can_mark(cell) { @history.change(edit @marks, marks => marks[cell] = mark) }
}

// This can be undone, so the page needn't ask first.
pub fn Round.start_over(edit self) {
  claim every mark in @marks { mark == :undecided }

  @end_stroke()
  @history.change(edit @marks, marks => marks.fill(:undecided))
}

pub fn Round.can_undo(self) -> Bool { @history.can_undo() }

pub fn Round.can_redo(self) -> Bool { @history.can_redo() }

// A claim can't say what a History holds, so its marks come back by the same door as saved ones.
pub fn Round.undo(edit self) {
  @end_stroke()
  @history.undo(edit @marks)
  @marks = on_paving(@puzzle.district, @marks)
}

pub fn Round.redo(edit self) {
  @end_stroke()
  @history.redo(edit @marks)
  @marks = on_paving(@puzzle.district, @marks)
}
