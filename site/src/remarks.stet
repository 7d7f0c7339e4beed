// What the page has to say about the maker's latest move. It lasts until the next.
pub var latest = ""

// Remarks are counted, so that a screen reader says the same words again.
pub var count = 0

pub fn say(words: Str) {
  @latest = words
  @count += 1
}

pub fn clear() { @latest = "" }
