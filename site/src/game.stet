// The game that's being played. Other files can read it, and change it only by the functions here.
import ./clues { Outlook }
import ./levels { Level }
import ./marks { blank_marks }

var puzzle = Level.lesson(1).puzzle()

pub live district = @puzzle.district
pub live outlook = Outlook(@district, blank_marks(@district))
