// The draft that's kept in the browser between visits. It's apart from the marks, so that neither
// damage nor a race between tabs can cost both.
import storage
import ./draft { Draft }
import ./save_keeper { save_keeper }

// Start over saves a blank draft. Only a visit that starts afresh after damage saves none.
fn restored(found: Draft?, known: Draft?) -> Draft? {
  if found is none { known } else { found }
}

const save_key = "driest-way-home-draft"

live slot = storage.slot<Draft?>(save_key, none, area: :unsent)
pub live keeper = save_keeper(save_key, @slot, restored)

pub live latest = @keeper.value else Draft()

pub fn read_again() { @keeper.read_again() }

pub fn save(draft: Draft) {
  if draft != @latest { @keeper.set(copy draft) }
}
