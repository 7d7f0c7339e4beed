// What's kept in the browser between visits. Levels go by their slugs.
import json { Json }
import storage
import ./levels { Level }
import ./marks { Mark }

data Progress {
  last_played: Text = "",
  marks: Map<Text, List<Mark>> = Map(),
  solved: List<Text> = [],
}

Progress is Json

// Only `:unsent` outlasts a browser that's killed. Earlier builds saved in `:local`, and a player
// carries on from that.
live saved_locally = storage.slot("driest-way-home", Progress {})
live saved = storage.slot("driest-way-home", @saved_locally.value, area: :unsent)

pub fn last_played() -> Level { Level.from_slug(@saved.value.last_played) else :lesson(1) }

pub fn marks_for(level: Level) -> List<Mark> { @saved.value.marks.get(level.slug()) else [] }

// This stays true if the level is started over.
pub fn has_solved(level: Level) -> Bool { @saved.value.solved.has(level.slug()) }

pub fn note_visit(level: Level) { @saved.change(it => it.last_played = level.slug()) }

pub fn save(level: Level, marks: [Mark], is_solved: Bool) {
  @saved.change(it => {
    it.marks[level.slug()] = marks
    if is_solved and not it.solved.has(level.slug()) { it.solved.push(level.slug()) }
  })
}
