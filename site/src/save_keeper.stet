// One of the browser's saves. A tab that's open remembers what was saved, and puts back whatever
// damage takes from it. With no tab open the save is lost, and lost_save.stet tells the next visit.
import json { Json }
import storage

// - `slot` is the one in `:unsent` that has this key. Its owner declares it, so that Stet checks
//   changes to its key and type, and then uses only the keeper.
// - `restored` adds to a save whatever it lacks of the one that was known before, since a visit
//   that found the damage first will have started afresh.
// - `is_default_lost` says that the slot's default was to come from a save that can't be read.
pub helper save_keeper<T: Json + Copy + Owned + Equal>(
  key: Str,
  slot: storage.slot<T>,
  restored: fn(T, T) -> T,
  is_default_lost: Bool = false,
) {
  var known = slot.value

  // This never lacks anything, even for the moment before the save is mended.
  pub live value = if slot.found is some(found) { restored(found, @known) } else { slot.value }

  // Whether this visit started afresh. It's a var, since the save is soon one that can be read.
  pub var was_lost = slot.is_unreadable or is_default_lost

  // Another tab raises this count when it puts something back, so that was never lost after all.
  live mendings = storage.slot("{key}-mendings", 0, on.outside_change: forget_loss())

  pub fn set(value: T) { slot.set(value) }

  pub fn change(make_change: pure fn(edit T)) { slot.change(make_change) }

  pub fn read_again() { slot.read_again() }

  pub fn forget_loss() { @was_lost = false }

  // So that the next visit isn't told of the same loss.
  pub fn replace_if_lost() {
    if @was_lost and slot.found is none { _ = write() }
  }

  task mend_at_once {
    restart on slot.found, slot.is_unreadable

    mend()
  }

  // A tab isn't told of every write, and this is its last chance.
  task mend_on_leaving {
    loop {
      await Window.wait_for(["pagehide"])
      read_again()
      mend()
    }
  }

  fn mend() {
    @known = @value
    if slot.found is none or (slot.found == @known and not slot.is_unreadable) { return }
    if write() { @mendings.change(it => it += 1) }
  }

  // A slot won't write a value that it already has. This keeps unreadable text, as a slot would.
  fn write() -> Bool {
    if slot.is_unreadable {
      _ = Storage.set(:unsent, "{key}.unread", Storage.get(:unsent, key))
    }

    Storage.set(:unsent, key, json.encode(@value))
  }
}
