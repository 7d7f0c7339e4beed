// The draft that's being worked on: how it's painted, and how changes to it are undone.
import extra/undo
import ./draft { Draft, DraftSide, Plot }

// A drag is one change. `before` is the draft from when it began.
data Stroke { plot: Plot, before: Draft }

pub type Easel {
  pub readonly draft: Draft,
  history: undo.History<Draft> = undo.History<Draft>.new(),
  stroke: Stroke? = none,
}

pub fn Easel.new(draft: Draft) -> Easel { Easel { draft } }

pub fn Easel.is_painting(self) -> Bool { @stroke is not none }

pub fn Easel.is_blank(self) -> Bool { @draft == Draft(@draft.side) }

// This and the next return false if someone was refused because the train is full.
pub fn Easel.begin_stroke(edit self, cell: Int, plot: Plot) -> Bool {
  @end_stroke()
  @stroke = Stroke { plot, before: @draft }
  @draft.paint(cell, plot)
}

pub fn Easel.extend_stroke(edit self, passed: [Int]) -> Bool {
  stroke = @stroke else return true

  // The station follows the pointer, and harms nothing on its way.
  if stroke.plot == :station {
    last = passed.last() else return true
    @draft = stroke.before
    return @draft.paint(last, :station)
  }

  // The cells that were passed first get the last seats.
  var is_seated = true
  for cell in passed {
    if not @draft.paint(cell, stroke.plot) { is_seated = false }
  }

  is_seated
}

pub fn Easel.end_stroke(edit self) {
  if @stroke.take() is some(stroke) and stroke.before != @draft { @history.record(stroke.before) }
}

pub fn Easel.cancel_stroke(edit self) {
  if @stroke.take() is some(stroke) { @draft = stroke.before }
}

pub fn Easel.toggle_sign(edit self, place: Int) {
  @end_stroke()
  @history.change(edit @draft, it => it.toggle_sign(place))
}

// Undo brings back the draft that this replaces, even if the two are alike.
pub fn Easel.swap_in(edit self, take draft: Draft) {
  @end_stroke()
  @history.record(replace(edit @draft, draft))
}

pub fn Easel.resize(edit self, side: DraftSide) {
  if side != @draft.side { @swap_in(@draft.resized(side)) }
}

pub fn Easel.start_over(edit self) { @swap_in(Draft(@draft.side)) }

pub fn Easel.can_undo(self) -> Bool { @history.can_undo() }

pub fn Easel.can_redo(self) -> Bool { @history.can_redo() }

pub fn Easel.undo(edit self) {
  @end_stroke()
  @history.undo(edit @draft)
}

pub fn Easel.redo(edit self) {
  @end_stroke()
  @history.redo(edit @draft)
}
