// In a small window the page scrolls, so what's in the panel could move the map under a finger.
import random
import test_tabs { css, open_tab }
import ./test_helpers/making { draw, fairness_of, link, remark }
import ./test_helpers/playing { cell, click_cells, drawing, open_level }

with test_tabs

test "a tap that shortens the hint marks only its own cell, even if the finger trembles" {
  tab = open_level("lesson-3")
  tab.resize(375, 667)
  click_cells(tab, "A1 A2 A3 B3 B3")
  tab.scroll_by(css(".standing"), 0.0, 2000.0)

  // The finger keeps to one place in the window, wherever the cell goes.
  before = tab.bounding_box(cell("C3"))
  tab.finger_down(cell("C3"), 30.0, 15.0)
  tab.finger_move(cell("C3"), 31.0, 15.0 + before.y - tab.bounding_box(cell("C3")).y)
  tab.finger_up()
  expect drawing(tab) == "+#../A#.p/AoA#/##S."
}

test "no press or key moves the map, however far down the page is scrolled" {
  set_time_limit(120s)
  (width, height) = each((320, 640), (375, 667), (667, 375), (1000, 420))
  var rng = random.new(width)
  tab = open_level("lesson-3")
  tab.resize(width, height)
  for _ in 0..20 {
    tab.scroll_by(css(".standing"), 0.0, 2000.0)
    tab.hover(css("#cell-{rng.below(16)}"))
    before = tab.bounding_box(css(".cells"))
    if rng.below(3) == 0 {
      tab.press(["n", "escape", "ctrl+z"][rng.below(3)])
    } else {
      tab.pointer_down()
      expect tab.bounding_box(css(".cells")) == before
      tab.pointer_up()
    }

    expect tab.bounding_box(css(".cells")) == before
  }
}

test "nothing that's said of a draft moves the map, changes the panel's height or overflows" {
  set_time_limit(120s)
  (width, height) = each((305, 640), (667, 375), (1280, 800))
  tab = open_tab("/?make")
  tab.resize(width, height)
  draw(tab, "A#../A##./AAA./##S#")
  tab.focus(cell("A1"))
  before = tab.bounding_boxes(css(".cells, .panel"))
  var seen = Set.of([fairness_of(tab)])
  for key in "p down b ctrl+z o down o right o right o".split(' ') {
    tab.press(key)
    seen.add(fairness_of(tab))
    expect tab.bounding_boxes(css(".cells, .panel")) == before
  }

  for _ in 0..4 { tab.press("ctrl+z") }
  tab.focus("Add a clue")
  after = tab.bounding_boxes(css(".cells, .panel"))
  tab.press("enter")
  seen.add(fairness_of(tab))
  expect seen.size >= 5 and link(tab) is not none and remark(tab) != ""
  expect tab.bounding_boxes(css(".cells, .panel")) == after
  expect tab.bounding_box(css(".report > div")).height < tab.bounding_box(css(".report")).height
  expect not tab.overflows_horizontally(css("html"))
}
