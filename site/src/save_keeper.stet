// A tab that's open remembers what was saved, and puts back whatever damage takes from it.
import json { Json }
import storage

// `saved` is the slot in `:unsent` that has this key. A visit that found the damage first will have
// started afresh, so `restored` adds to a save whatever it lacks of the one that was known before.
// `on.mended` runs when another tab has put something back.
pub helper save_keeper<T: Json + Copy + Owned + Equal>(
  key: Str,
  saved: storage.slot<T>,
  restored: fn(T, T) -> T,
  on.mended,
) {
  var known = saved.value
  live mendings = storage.slot("{key}-mendings", 0, on.outside_change: on.mended())

  // This never lacks anything, even for the moment before the save is mended.
  pub live value = if saved.found is some(found) { restored(found, @known) } else { saved.value }

  task mend_at_once {
    restart on saved.found, saved.is_unreadable

    mend()
  }

  // A tab isn't told of every write, and this is its last chance.
  task mend_on_leaving {
    loop {
      await Window.wait_for(["pagehide"])
      saved.read_again()
      mend()
    }
  }

  fn mend() {
    @known = @value
    if saved.found is none or (saved.found == @known and not saved.is_unreadable) { return }
    if write() { @mendings.change(it => it += 1) }
  }

  // So that the next visit isn't told of the same damage.
  pub fn replace_unreadable() {
    if saved.is_unreadable { _ = write() }
  }

  // A slot won't write a value that it already has. This keeps unreadable text, as a slot would.
  fn write() -> Bool {
    if saved.is_unreadable {
      _ = Storage.set(:unsent, "{key}.unread", Storage.get(:unsent, key))
    }

    Storage.set(:unsent, key, json.encode(@value))
  }
}
