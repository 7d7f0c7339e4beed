// The draft that's being made. Other files can read it, and change it only by the functions here.
import ./draft { Clue, Draft, DraftSide, Plot, train_seats }
import ./easel { Easel }
import ./remarks
import ./saved_draft
import ./screen

pub var easel = Easel(saved_draft.latest)
pub var brush = Plot.awning

// This rises as each move begins, even one that changes nothing. A search for a clue, or a copy of
// the link, that's still under way is then abandoned.
pub var moves = 0

pub live draft = @easel.draft
pub live plan = @draft.plan()
pub live numbers = @draft.numbers()

// The map has gone, so nothing will hear a drag's pointer let go.
task cancel_stroke_on_leaving {
  run while not screen.is_making

  cancel_stroke()
}

task follow_other_tabs {
  restart on saved_draft.latest

  adopt_saved()
}

// Another tab's draft replaces this one, along with its history, so that Undo can't erase its work.
fn adopt_saved() {
  latest = saved_draft.latest
  if latest != @draft { make_move(it => it = Easel(latest)) }
}

pub fn choose_brush(chosen: Plot) { @brush = chosen }

pub fn press(cell: Int, plot: Plot) {
  begin_move()
  if not @easel.begin_stroke(cell, plot) { refuse_person() }
}

pub fn drag_over(cells: [Int]) {
  if not @easel.extend_stroke(cells) { refuse_person() }
}

// A drag says it only once.
fn refuse_person() {
  words = "The train seats {train_seats}."
  if remarks.latest != words { remarks.say(words) }
}

pub fn release() { change(it => it.end_stroke()) }

pub fn cancel_stroke() { make_move(it => it.cancel_stroke()) }

pub fn toggle_sign(place: Int) { make_move(it => it.toggle_sign(place)) }

// The present size is no change, so it doesn't abandon a search for a clue.
pub fn resize(side: DraftSide) {
  if side != @draft.side { make_move(it => it.resize(side)) }
}

pub fn start_over() { make_move(it => it.start_over()) }

// Another tab may have drawn something that this one hasn't heard of yet.
pub fn catch_up() {
  saved_draft.read_again()
  adopt_saved()
}

// Whether a drawing would be lost if `other` took the draft's place.
pub fn has_drawing_to_lose(other: Draft) -> Bool { not @easel.is_blank() and @draft != other }

pub fn swap_in(other: Draft) { make_move(it => it.swap_in(other)) }

pub fn undo() { make_move(it => it.undo()) }

pub fn redo() { make_move(it => it.redo()) }

// It isn't a move of the maker's own, so other presses of Add a clue go on waiting their turns.
pub fn add_clue(clue: Clue) {
  with_clue = @draft.with_clue(clue)
  change(it => it.swap_in(with_clue))
}

fn make_move(make_change: fn(edit Easel)) {
  begin_move()
  change(make_change)
}

fn begin_move() {
  @moves += 1
  remarks.clear()
}

// Every change comes through here, and a drag does once it's over.
fn change(make_change: fn(edit Easel)) {
  make_change(edit @easel)
  saved_draft.save(@draft)
}
