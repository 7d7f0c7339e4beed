import random
import test_tabs { BoundingBox, BrowserTab, css }
import ./test_helpers/playing { click_cells, open_level }

with test_tabs

// A drop's box leaves out its outline.
fn with_outline(drop: BoundingBox) -> BoundingBox {
  edge = drop.width / 20.0
  BoundingBox {
    x: drop.x - edge,
    y: drop.y - edge,
    width: drop.width + 2.0 * edge,
    height: drop.height + 2.0 * edge,
  }
}

// An SVG is painted in the document's order, so a drop shows whole if nothing after it overlaps it.
fn expect_drops_clear(tab: BrowserTab) {
  painted = tab.bounding_boxes(css(".drop, .board svg :not(g, .drop *)"))
  to_be_read = tab.bounding_boxes(css(".person text, .stamp, .gone text"))
  for drop in tab.bounding_boxes(css(".drop")) {
    place = painted.find(drop) else panic("a drop has moved")
    expect painted[place + 1..].count(shape => shape.overlaps(with_outline(drop))) == 0
    expect to_be_read.count(box => box.overlaps(with_outline(drop))) == 0
  }
}

test "all eleven of Ada's drops show whole on Cloudburst 2" {
  set_time_limit(120s)
  tab = open_level("cloudburst-2")
  click_cells(tab, "C1")
  expect tab.texts(css(".hint h3, .figure")) == ["Ada at C1", "1", "10"]
  expect tab.count(css(".drop")) == 11
  expect_drops_clear(tab)
}

fn check_everyones_routes(tab: BrowserTab) {
  for cell in 0..64 {
    if tab.count(css("[data-cell='{cell}'] .spot")) == 0 { continue }
    tab.press_in(css("#cell-{cell}"), "enter")
    if tab.texts(css(".worst .figure")) != ["0"] { expect_drops_clear(tab) }
  }
}

// In Cloudburst 1123, routes pass people whose numbers have two digits.
test "whatever the marks, every drop shows whole and covers no number or badge" {
  set_time_limit(120s)
  tab = open_level(each("cloudburst-2", "cloudburst-1123"))
  (width, height) = each((1280, 800), (320, 640))
  tab.resize(width, height)
  var rng = random.new(width)
  for cell in 0..64 {
    tab.press_in(css("#cell-{cell}"), ["a", "o", "backspace"][rng.below(3)])
  }

  expect tab.count(css(".person .stamp")) > 0
  check_everyones_routes(tab)
}

test "every drop of a nudge's shortcut, or of a solved map's route, shows whole and covers no number" {
  set_time_limit(120s)
  tab = open_level("cloudburst-1123")
  tab.set_reduced_motion(true)
  var shortcuts = 0
  for _ in 0..tab.count(css(".cobbles")) * 3 {
    tab.press("n")
    if tab.count(css(".drop")) == 0 { continue }
    expect_drops_clear(tab)
    shortcuts += 1
  }

  expect shortcuts > 0 and tab.texts(css(".standing")) == ["Solved"]
  check_everyones_routes(tab)
}
