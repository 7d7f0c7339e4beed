// The draft that's being made. Other files can read it, and change it only by the functions here.
import browser { window }
import router
import worker
import ./draft { Clue, Draft, DraftSide, Plot, train_seats }
import ./easel { Easel }
import ./fairness { Fairness, Judgment, best_clue, judge, plain_fault }
import ./link { link_to }
import ./names { cell_name, street_name }
import ./saved_draft
import ./screen

pub var easel = Easel(saved_draft.latest)
pub var brush = Plot.awning

// What the page has to say about the latest press. It lasts until the next. Presses are counted, so
// that a screen reader says the same words again.
pub var remark = ""
pub var presses = 0

pub live draft = @easel.draft
pub live plan = @draft.plan()
pub live numbers = @draft.numbers()

// A small draft is judged well within a frame. A large one would make painting stutter, so it goes
// to a worker, and until that answers it has no verdict.
live is_small = @draft.side <= 6
var judgment: Judgment? = none

pub live fairness: Fairness? = if @is_small {
  judge(@draft)
} else {
  @judgment?.of(@draft) else plain_fault(@draft)
}

pub live rings = @fairness?.rings() else []

// Only a fair draft has a link. This is what follows `?play=`, and then the whole address.
pub live link: Text? = if @fairness == Fairness.fair { link_to(@draft.district()) } else { none }
var origin = window.origin
pub live address = @link.map(it => "{@origin}{router.url.cut('?').0}?play={it}")

task judge_in_worker {
  run while screen.is_making and @fairness is none
  restart on @draft

  drawn = @draft
  from_worker = await worker.run(() => Judgment(drawn))
  @judgment = from_worker else Judgment(drawn)
}

// The map has gone, so nothing will hear a drag's pointer let go.
task cancel_stroke_on_leaving {
  run while not screen.is_making

  cancel_stroke()
}

task follow_other_tabs {
  restart on saved_draft.latest

  adopt_saved()
}

// Another tab's draft replaces this one, along with its history, so that Undo can't erase its work.
fn adopt_saved() {
  latest = saved_draft.latest
  if latest != @draft { change(it => it = Easel(latest)) }
}

pub fn choose_brush(chosen: Plot) { @brush = chosen }

pub fn press(cell: Int, plot: Plot) {
  move_on()
  if not @easel.begin_stroke(cell, plot) { refuse_person() }
}

pub fn drag_over(cells: [Int]) {
  if not @easel.extend_stroke(cells) { refuse_person() }
}

fn refuse_person() { @remark = "The train seats {train_seats}." }

pub fn release() {
  @easel.end_stroke()
  saved_draft.save(@draft)
}

pub fn cancel_stroke() { change(it => it.cancel_stroke()) }

pub fn toggle_sign(place: Int) { change(it => it.toggle_sign(place)) }

// The present size is no change, so it doesn't abandon a search for a clue.
pub fn resize(side: DraftSide) {
  if side != @draft.side { change(it => it.resize(side)) }
}

pub fn start_over() { change(it => it.start_over()) }

// Returns false, and leaves the draft alone, if a drawing would be lost without its maker's say.
pub fn remix(solved: Draft, is_agreed: Bool) -> Bool {
  // Another tab may have drawn something that this one hasn't heard of yet.
  saved_draft.read_again()
  adopt_saved()
  if not (is_agreed or @easel.is_blank() or @draft == solved) { return false }

  change(it => it.swap_in(solved))
  router.push("?make")
  true
}

pub fn undo() { change(it => it.undo()) }

pub fn redo() { change(it => it.redo()) }

pub fn play() {
  if @link is some(link) { router.push("?play={link}") }
}

pub action copy_link() {
  restart if running

  wanted = @address else return
  is_copied = await Clipboard.write(wanted)
  @remark = if is_copied { "Link copied." } else { "This browser wouldn't copy it." }
  @presses += 1
}

pub action add_clue() {
  queue if running

  if @fairness is not some(:unclear(_)) { return }
  drawn = @draft
  from_worker = if @is_small { none } else { await worker.run(() => search(drawn)) }
  if @draft != drawn { return }

  (found, judged) = from_worker else search(drawn)
  @presses += 1
  clue = found else {
    @remark = "No one clue helps."
    return
  }

  @easel.swap_in(drawn.with_clue(clue))
  (@judgment, @remark) = (judged, "Added {describe(clue)}.")
  saved_draft.save(@draft)
}

// The new draft is judged too, so that the button stays on, and keeps the focus, for another press.
fn search(drawn: Draft) -> (Clue?, Judgment?) {
  clue = best_clue(drawn)
  (clue, clue.map(it => Judgment(drawn.with_clue(it))))
}

fn describe(clue: Clue) -> Text {
  match clue {
    :sign(place) => "a sign on {street_name(@draft.sign_at(place).street)}"
    :person(cell) => "a person on {cell_name(@plan, cell)}"
  }
}

// Whatever was said or begun for the press before is over.
fn move_on() {
  add_clue.stop()
  copy_link.stop()
  @remark = ""
  @presses += 1
}

// Every change but painting and a clue comes through here.
fn change(make_change: fn(edit Easel)) {
  move_on()
  make_change(edit @easel)
  saved_draft.save(@draft)
}
