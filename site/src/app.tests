import test_tabs { css, open_tab }
import ./test_helpers/playing { cell, click_cells, drawing, open_level }

with test_tabs

test "the first visit draws the first lesson" {
  tab = open_tab("/")
  expect tab.count(css(".tile")) == 16 and tab.count(css(".building")) == 6
  expect tab.count(css("[data-cell='14'] .station")) == 1
  expect tab.attribute(css("[data-cell='14']"), "transform") == "translate(250 350)"
  expect tab.texts(css(".crowd text")) == ["0", "3"]
}

test "a number turns red only once it's out of range, and recovers" {
  tab = open_tab("/")
  expect drawing(tab) == "p#p./.##./..../##S#"
  click_cells(tab, "D1")
  expect drawing(tab) == "p#pA/.##./..../##S#"
  click_cells(tab, "D2")
  expect drawing(tab) == "p#!A/.##A/..../##S#"
  expect tab.texts(css(".standing")) == ["5 cells undecided, 1 clue broken"]
  expect tab.is_visible("C1: Bo, number 3, broken")
  click_cells(tab, "D2")
  tab.right_click(cell("A2"))
  expect drawing(tab) == "!#pA/o##o/..../##S#"
}

test "the right awnings solve the map, which then takes no more marks" {
  tab = open_tab("/")
  click_cells(tab, "A2 A3 B3")
  expect tab.texts(css(".standing")) == ["4 cells undecided"]
  click_cells(tab, "C3 D1 A2")
  expect tab.texts(css(".standing")) == ["Solved"]
  expect drawing(tab) == "+#+o/A##o/AAAo/##S#"
}

test "the brush, undo, redo and starting over work by button and by key" {
  tab = open_tab("/")
  expect tab.is_disabled("Undo") and tab.is_disabled("Redo") and tab.is_disabled("Start over")
  tab.click("Open")
  click_cells(tab, "D1 B1")
  tab.press("s")
  click_cells(tab, "A2")
  tab.click("Start over")
  expect drawing(tab) == "p#p./.##./..../##S#"
  tab.click("Undo")
  tab.press("ctrl+z")
  expect drawing(tab) == "p#po/.##./..../##S#"
  tab.click("Redo")
  expect drawing(tab) == "p#po/A##./..../##S#"
  tab.press("ctrl+shift+z")
  expect drawing(tab) == "p#p./.##./..../##S#"
}

test "the map can be played by keys alone, and the arrows stop at its edge" {
  tab = open_tab("/")
  tab.focus(cell("A1"))
  for key in [
    "left", "down", each("enter", "space"), "down", "a", "right", "o", "backspace", "right",
    "right", "right", "o",
  ] {
    tab.press(key)
  }

  expect tab.is_focused("D3: open")
  expect drawing(tab) == "p#p./A##./A..o/##S#"

  // The browser's own shortcuts don't mark anything.
  for key in ["up", "ctrl+a"] { tab.press(key) }
  expect tab.is_focused("D2: undecided")
}

test "the page fits the window, and each button lies over its own cell" {
  tab = open_level("lesson-5")
  click_cells(tab, "A3")
  for (width, height) in [(320, 640), (390, 800), (840, 700), (1366, 768)] {
    tab.resize(width, height)
    expect not tab.overflows_horizontally(css("html"))
    button = tab.bounding_box(cell("D5"))
    tile = tab.bounding_box(css("[data-cell='23'] .cobbles"))
    expect (button.x - tile.x).abs() < 4.0 and (button.y - tile.y).abs() < 4.0
  }
}

test "random clicks, keys and reloads never break the page" {
  set_time_limit(120s)
  open_level("lesson-4").run_random_steps(80)
}
