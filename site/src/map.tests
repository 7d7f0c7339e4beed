import test_tabs { BoundingBox, BrowserTab, css, role, wait }
import ./test_helpers/layout { middle }
import ./test_helpers/playing { badge, cell, click_cells, open_level }

with test_tabs

// Every letter, number and sign is in the window, and clear of the others and of the cells.
fn expect_edges_clear(tab: BrowserTab, width: Int, height: Int) {
  boxes = tab.bounding_boxes(css(".initial, .sign, .cells"))
  for at, box in boxes {
    expect box.x >= 0.0 and box.x + box.width <= F64(width)
    expect box.y >= 0.0 and box.y + box.height <= F64(height)
    expect not boxes[..at].any(other => other.overlaps(box))
  }
}

test "a district's signs are drawn on their own streets, and judge the marks there" {
  tab = open_level("drizzle-1")
  expect tab.texts(css(".initial")).join("") == "ABCDE12345"
  expect tab.texts(css(".sign text")) == ["3", "1", "1", "3"]
  expect tab.texts(css(".crowd text")) == ["3", "1", "2", "1", "1", "1"]
  expect tab.attribute(css(".sign[aria-label^=First]"), "transform") == "translate(-31 50)"
  expect tab.is_visible(role(:img, "First Street has 3 awnings. You've marked 0."))
  click_cells(tab, "E2 E5")
  expect tab.attribute(css(".sign[data-verdict=broken]"), "aria-label")
    == "Eel Lane has 1 awning. You've marked 2. Broken: too many."
  expect tab.attribute(css(".sign[data-verdict=broken]"), "transform") == "translate(450 -31)"
  expect tab.texts(css(".standing")) == ["13 cells undecided, 1 clue broken"]
  click_cells(tab, "E5")
  expect tab.texts(css(".sign[data-verdict=met]")) == ["1"]
}

test "Cloudburst 2 shows A to H and 1 to 8, as well as its six signs" {
  set_time_limit(120s)
  tab = open_level("cloudburst-2")
  for (width, height) in [(1280, 800), (320, 640)] {
    tab.resize(width, height)
    expect tab.texts(css(".initial")).join("") == "ABCDEFGH12345678"
    signs = ["Candle", "First", "Second", "Fourth", "Fifth", "Seventh"]
    expect signs.flat_map(street => tab.texts(css(".sign[aria-label^={street}]")))
      == ["3", "4", "0", "4", "3", "5"]
    expect tab.count(css(".sign")) == 6
    expect_edges_clear(tab, width, height)
  }
}

test "a map of any size names every street, away from the counts, and has room for a finger" {
  set_time_limit(120s)
  (slug, side) =
    each(("lesson-3", 4), ("drizzle-1", 5), ("shower-1", 6), ("downpour-1", 7), ("cloudburst-1", 8))
  tab = open_level(slug)
  initials = tab.texts(css(".initial"))
  expect initials.size == 2 * side

  // 305 is what a desktop's scrollbar leaves of 320.
  for (width, height) in [(1280, 800), (840, 700), (320, 640), (305, 640)] {
    tab.resize(width, height)
    expect_edges_clear(tab, width, height)
    expect not tab.overflows_horizontally(css("html"))
    (boxes, signs) = (tab.bounding_boxes(css(".initial")), tab.bounding_boxes(css(".sign")))
    for at in 0..side {
      (letter, number) = (boxes[at], boxes[side + at])
      crossing = tab.bounding_box(cell(initials[at] + initials[side + at]))
      expect crossing.width >= 32.0
      expect (middle(letter).x - middle(crossing).x).abs() < 2.0
      expect (middle(number).y - middle(crossing).y).abs() < 2.0

      // No sign is in the line that the numbers are read down.
      expect not signs.any(sign => sign.overlaps(BoundingBox { ..number, y: sign.y }))
    }
  }
}

const eel_lane = ".sign[aria-label^=Eel]"

test "a sign's color, badge and words follow the marks" {
  set_time_limit(120s)
  tab = open_level("drizzle-1")
  for (e2, e5, verdict, shape, ending) in [
    ("a", "backspace", "possible", "none", "1."),
    ("a", "o", "met", "tick", "1. Met."),
    ("a", "a", "broken", "exclamation", "2. Broken: too many."),
    ("o", "o", "broken", "exclamation", "0. Broken: too little room."),
  ] {
    tab.press_in(cell("E2"), e2)
    tab.press_in(cell("E5"), e5)
    words = "Eel Lane has 1 awning. You've marked {ending}"
    expect tab.attribute(css(eel_lane), "data-verdict") == verdict
    expect badge(tab, eel_lane) == shape and tab.name_of(css(eel_lane)) == words

    tab.hover(css("h1"))
    tab.hover(css(eel_lane))
    wait(1s)
    expect tab.texts(role(:tooltip)) == [words]
  }
}

test "an open tooltip doesn't keep the words from before a move" {
  set_time_limit(120s)
  (other_tab, tab) = (open_level("drizzle-1"), open_level("drizzle-1"))
  click_cells(tab, "E2 E5")
  tab.hover(css(eel_lane))
  wait(1s)
  expect tab.has_text(role(:tooltip), "Broken: too many.")
  match each(0..3) {
    0 => tab.press("o")
    1 => tab.press("ctrl+z")
    else => click_cells(other_tab, "E5")
  }

  // The tooltip needs a moment to notice, and a test's clock only moves while it waits.
  wait(1s)
  expect tab.attribute(css(eel_lane), "data-verdict") != "broken"
  expect tab.texts(role(:tooltip)).all(tip => tip == tab.name_of(css(eel_lane)))
}

test "every sign of a solved map has a tick, though nothing is marked open" {
  tab = open_level("drizzle-1")
  click_cells(tab, "A1 B1 C1 D2 A3 B3 C3 C4 E5")
  for street in ["Candle", "Draper", "Eel", "First"] {
    sign = ".sign[aria-label^={street}]"
    expect badge(tab, sign) == "tick" and tab.name_of(css(sign)).ends_with(". Met.")
  }
}

test "no sign's badge covers a count, a cell or another sign" {
  set_time_limit(120s)
  tab = open_level("cloudburst-2")
  for at in 0..64 { tab.press_in(css("#cell-{at}"), "o") }
  for (width, height) in [(1280, 800), (320, 640)] {
    tab.resize(width, height)
    expect_edges_clear(tab, width, height)
    (stamps, counts) = (tab.bounding_boxes(css(".sign .stamp")), tab.bounding_boxes(css(".count")))
    expect stamps.size == 6
    expect not stamps.any(stamp => counts.any(count => count.overlaps(stamp)))
  }
}
