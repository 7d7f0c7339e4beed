// What's kept in the browser between visits. Levels go by their slugs.
import json { Json }
import storage
import ./levels { Level }
import ./marks { Mark }
import ./save_keeper { save_keeper }

data Progress {
  last_played: Text = "",
  marks: Map<Text, List<Mark>> = Map(),
  solved: List<Text> = [],
}

pub Progress is Json

// No move takes a level or a tick out of a save, not even Start over, so one that's gone was lost.
fn restored(found: Progress, known: Progress) -> Progress {
  var whole = copy found
  for slug, marks in known.marks {
    if not whole.marks.has(slug) { whole.marks[slug] = marks }
  }

  ticked = Set.of(found.solved)
  whole.solved.extend(known.solved.filter(slug => not ticked.has(slug)))
  whole
}

const save_key = "driest-way-home"

// Only `:unsent` outlasts a browser that's killed. Earlier builds saved in `:local`, and a player
// carries on from that, unless it has been replaced, even by a save that can't be read.
var is_local_replaced = Storage.get(:unsent, save_key) is not none
live saved_locally = storage.slot(save_key, Progress {})
live carried_over = if @is_local_replaced { Progress {} } else { @saved_locally.value }
live is_local_lost = not @is_local_replaced and @saved_locally.is_unreadable

live slot = storage.slot(save_key, @carried_over, area: :unsent)
pub live keeper = save_keeper(save_key, @slot, restored, is_default_lost: @is_local_lost)

pub fn last_played() -> Level { Level.from_slug(@keeper.value.last_played) else :lesson(1) }

pub fn marks_for(level: Level) -> List<Mark> { @keeper.value.marks.get(level.slug()) else [] }

// This stays true if the level is started over.
pub fn has_solved(level: Level) -> Bool { @keeper.value.solved.has(level.slug()) }

pub fn note_visit(level: Level) { @keeper.change(it => it.last_played = level.slug()) }

pub fn save(level: Level, marks: [Mark], is_solved: Bool) {
  // After a fresh start, a map that nobody has marked mustn't replace a sleeping tab's marks.
  if marks_for(level).is_empty() and marks.all(mark => mark == :undecided) { return }

  @keeper.change(it => {
    it.marks[level.slug()] = marks
    if is_solved and not it.solved.has(level.slug()) { it.solved.push(level.slug()) }
  })
}
