// The game that's being played. Other files can read it, and change it only by the functions here.
import worker
import ./clues { Outlook }
import ./dash { line_up }
import ./dash_clock
import ./levels { Level }
import ./marks { Mark }
import ./nudge { Nudge, nudge_for }
import ./progress
import ./round { Brush, Round }
import ./screen

pub type Hint = range(cell: Int) | nudge(nudge: Nudge, is_explained: Bool)

// While a district is being generated or the draft is open, `current` is still the round before,
// and the page hides it.
var loaded_level: Level? = none
pub live is_ready = not screen.is_making and @loaded_level == screen.level

pub var current = Round(Level.lesson(1).puzzle())
pub var brush = Brush.awning
pub var hint: Hint? = none

pub live district = @current.puzzle.district
pub live is_solved = @current.is_solved()
pub live outlook = Outlook(@district, @shown_marks)
pub live runners = if @is_solved { line_up(@current.puzzle) } else { [] }

live saved_marks = progress.marks_for(screen.level)

// Once the map is solved, whatever was left undecided is known to be open.
live shown_marks =
  @current.marks.map(mark => if @is_solved and mark == :undecided { Mark.open } else { mark })

// The claims about a nudge are for the marks that it was made for, so it mustn't outlast them.
tested claim if @hint is some(:nudge(shown, _)) {
  nudge_for(@current.puzzle, @current.marks) == shown
}

task load_level {
  restart on screen.shown

  dash_clock.skip_to_end()

  // The map has gone, so nothing will hear a drag's pointer let go.
  @current.cancel_stroke()
  :puzzle(wanted) = screen.shown else {
    @loaded_level = none
    return
  }

  if @loaded_level == wanted { return }

  from_worker = if wanted is :district(_, _) {
    await worker.run(() => wanted.puzzle())
  } else {
    none
  }

  // Only a generated district takes time to make here, and that's better than having none.
  puzzle = from_worker else wanted.puzzle()
  (@current, @loaded_level) = (Round(puzzle, progress.marks_for(wanted)), wanted)
  @hint = none
  progress.note_visit(wanted)
}

// Another tab may be playing the same level. Its marks replace these, along with their history, so
// that Undo can't erase its work.
task follow_other_tabs {
  restart on @saved_marks

  if @is_ready and @saved_marks != @current.marks {
    @current = Round(@current.puzzle, @saved_marks)
    close_nudge()
  }
}

pub fn choose_brush(chosen: Brush) { @brush = chosen }

pub fn close_hint() { @hint = none }

// A range follows the marks, but a nudge is only about the marks that it was made for.
fn close_nudge() {
  if @hint is some(:nudge(_, _)) { @hint = none }
}

// Each call gives away more: where to look, then the cell and the reason, and then the mark itself.
pub fn nudge_further() {
  if @is_solved or @current.is_painting() { return }
  match copy @hint {
    some(:nudge(shown, false)) => @hint = Hint.nudge(shown, true)
    some(:nudge(shown, true)) => set_mark(shown.cell, shown.mark)
    else => @hint = nudge_for(@current.puzzle, @current.marks).map(it => Hint.nudge(it, false))
  }
}

// A press on a person shows or hides their range, and one on paving begins a stroke.
pub fn press(cell: Int, uses_other_brush: Bool = false) {
  if @district.lots[cell] is :person(_) {
    @hint = if @hint == Hint.range(cell) { none } else { Hint.range(cell) }
  }

  chosen = if uses_other_brush { @brush.other() } else { @brush }
  play(it => it.begin_stroke(cell, chosen))
}

pub fn drag_over(cells: [Int]) { @current.extend_stroke(cells) }

pub fn release() { play(it => it.end_stroke()) }

pub fn cancel_stroke() { play(it => it.cancel_stroke()) }

pub fn set_mark(cell: Int, mark: Mark) { play(it => it.mark(cell, mark)) }

pub fn undo() { play(it => it.undo()) }

pub fn redo() { play(it => it.redo()) }

pub fn start_over() { play(it => it.start_over()) }

pub fn play_dash() {
  close_hint()
  if @runners.last() is some(last) { dash_clock.play(last.arrives()) }
}

// Every move but the middle of a drag comes through here.
fn play(move: fn(edit Round)) {
  was_solved = @is_solved
  close_nudge()
  move(edit @current)
  if not @current.is_painting() { progress.save(screen.level, @current.marks, @is_solved) }
  if @is_solved and not was_solved {
    close_hint()
    if not Window.matches_media("(prefers-reduced-motion: reduce)") { play_dash() }
  }
}
