// Helpers for the tests that read or damage what's saved.
import test_tabs { BrowserTab }

// People have saves under these keys, so they're written out here, and not taken from the code.
pub const progress_key = "driest-way-home"
pub const draft_key = "driest-way-home-draft"

// Cuts a save to its first 40 characters, as another tab might.
pub fn cut_save(tab: BrowserTab, key: Str, is_heard: Bool = true) {
  whole = tab.stored(:unsent, key) else panic("nothing is saved")
  tab.store(:unsent, key, whole.first_bytes(40), is_heard: is_heard)
}
