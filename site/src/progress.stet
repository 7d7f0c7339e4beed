// What's kept in the browser between visits. Levels go by their slugs.
import json { Json }
import storage
import ./levels { Level }
import ./marks { Mark }

data Progress {
  last_played: Text = "",
  marks: Map<Text, List<Mark>> = Map(),
  solved: List<Text> = [],
}

Progress is Json

const save_key = "driest-way-home"

// Only `:unsent` outlasts a browser that's killed. Earlier builds saved in `:local`, and a player
// carries on from that, unless it has been replaced, even by a save that can't be read.
var is_local_replaced = Storage.get(:unsent, save_key) is not none
live saved_locally = storage.slot(save_key, Progress {})
live carried_over = if @is_local_replaced { Progress {} } else { @saved_locally.value }
live saved = storage.slot(save_key, @carried_over, area: :unsent)

// Whether to tell the player that their save couldn't be read. It's a var, since the visit soon
// writes one that can be.
pub var was_lost = if @is_local_replaced {
  @saved.is_unreadable
} else {
  @saved_locally.is_unreadable
}

pub fn dismiss_loss() { @was_lost = false }

pub fn last_played() -> Level { Level.from_slug(@saved.value.last_played) else :lesson(1) }

pub fn marks_for(level: Level) -> List<Mark> { @saved.value.marks.get(level.slug()) else [] }

// This stays true if the level is started over.
pub fn has_solved(level: Level) -> Bool { @saved.value.solved.has(level.slug()) }

pub fn note_visit(level: Level) { @saved.change(it => it.last_played = level.slug()) }

pub fn save(level: Level, marks: [Mark], is_solved: Bool) {
  @saved.change(it => {
    it.marks[level.slug()] = marks
    if is_solved and not it.solved.has(level.slug()) { it.solved.push(level.slug()) }
  })
}
