// The draft that's being made. Other files can read it, and change it only by the functions here.
import ./draft { Draft, DraftSide, Plot, train_seats }
import ./easel { Easel }
import ./game

pub var easel = Easel(Draft())
pub var brush = Plot.awning

// What the page has to say about the latest press. It lasts until the next.
pub var remark = ""

pub live draft = @easel.draft
pub live plan = @draft.plan()
pub live numbers = @draft.numbers()

// The map has gone, so nothing will hear a drag's pointer let go.
task leave {
  restart on game.is_making

  if not game.is_making { cancel_stroke() }
}

pub fn choose_brush(chosen: Plot) { @brush = chosen }

pub fn press(cell: Int, plot: Plot) {
  @remark = ""
  if not @easel.begin_stroke(cell, plot) { refuse_person() }
}

pub fn drag_to(cell: Int) {
  if not @easel.extend_stroke(cell) { refuse_person() }
}

fn refuse_person() { @remark = "The train seats {train_seats}." }

pub fn release() { @easel.end_stroke() }

pub fn cancel_stroke() { change(it => it.cancel_stroke()) }

pub fn toggle_sign(place: Int) { change(it => it.toggle_sign(place)) }

pub fn resize(side: DraftSide) { change(it => it.resize(side)) }

pub fn start_over() { change(it => it.start_over()) }

pub fn undo() { change(it => it.undo()) }

pub fn redo() { change(it => it.redo()) }

// Every change but painting comes through here.
fn change(make_change: fn(edit Easel)) {
  @remark = ""
  make_change(edit @easel)
}
