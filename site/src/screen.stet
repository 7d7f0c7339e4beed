// Which of the two screens the address asks for: a puzzle, or the draft.
import router
import ./levels { Level }
import ./progress

pub type Screen = puzzle(Level) | draft

// An address that names no level carries on from the last visit.
var resumed_level = progress.last_played()
live linked_level = Level.from_slug(router.query("play") else "")

// While the draft is open, this is the level that would be resumed.
pub live level = @linked_level else @resumed_level
pub live is_link_unknown = router.query("play") is not none and @linked_level is none
pub live is_making = router.query("make") is not none and router.query("play") is none
pub live shown: Screen = if @is_making { :draft } else { :puzzle(@level) }
