// The game that's being played. Other files can read it, and change it only by the functions here.
import ./clues { Outlook }
import ./levels { Level }
import ./marks { Mark }
import ./round { Brush, Round }

pub var level = Level.lesson(1)
pub var current = Round(Level.lesson(1).puzzle())
pub var brush = Brush.awning

pub live district = @current.puzzle.district
pub live is_solved = @current.is_solved()
pub live outlook = Outlook(@district, @shown_marks)

// Once the map is solved, whatever was left undecided is known to be open.
live shown_marks =
  @current.marks.map(mark => if @is_solved and mark == :undecided { Mark.open } else { mark })

pub fn choose_brush(chosen: Brush) { @brush = chosen }

pub fn press(cell: Int, uses_other_brush: Bool = false) {
  chosen = if uses_other_brush { @brush.other() } else { @brush }
  play(it => it.begin_stroke(cell, chosen))
}

pub fn drag_to(cell: Int) { @current.extend_stroke(cell) }

pub fn release() { play(it => it.end_stroke()) }

pub fn cancel_stroke() { play(it => it.cancel_stroke()) }

pub fn set_mark(cell: Int, mark: Mark) { play(it => it.mark(cell, mark)) }

pub fn undo() { play(it => it.undo()) }

pub fn redo() { play(it => it.redo()) }

pub fn start_over() { play(it => it.start_over()) }

fn play(move: fn(edit Round)) { move(edit @current) }
