import random
import test_tabs { BrowserTab, css }
import ./test_helpers/playing { cell, click_cells, drawing, open_level }
import ./test_helpers/saves { progress_key }

with test_tabs

// Asks for a nudge and then for more, and gives both of the things that it said.
fn ask_twice(tab: BrowserTab) -> List<Text> {
  tab.click("Give me a nudge")
  pointer = tab.texts(css(".nudge"))
  expect tab.count(css(".target")) == 0
  tab.click("Tell me more")
  pointer + tab.texts(css(".nudge"))
}

test "a nudge says where to look, then why, and then makes the mark" {
  tab = open_level("lesson-1")
  expect ask_twice(tab) == [
    "Look at Ada's ways to the station.",
    "If A2 were open, Ada could do no better than 1, which is wetter than 0. So A2 has an awning.",
  ]
  expect tab.attribute(css(".spotlight"), "transform") == "translate(50 50)"
  expect tab.attribute(css(".target"), "transform") == "translate(50 150)"
  tab.click("Mark it for me")
  expect drawing(tab) == "p#p./A##./..../##S#" and tab.count(css(".nudge")) == 0
}

test "a nudge about a sign lights up its street" {
  tab = open_level("lesson-3")
  expect ask_twice(tab) == [
    "Count along Third Street.",
    "Third Street has only just enough room for its 3 awnings, so A3 has one.",
  ]
  expect ["x", "y", "width", "height"].filter_map(name => tab.attribute(css(".spotlight"), name))
    == ["0", "200", "400", "100"]

  click_cells(tab, "C1 C3")
  expect ask_twice(tab)[1] == "Candle Lane already has its 2 awnings, so C2 is open."
  expect ["x", "y", "width", "height"].filter_map(name => tab.attribute(css(".spotlight"), name))
    == ["200", "0", "100", "400"]
}

test "a nudge draws the shortcut that an awning would make" {
  tab = open_level("lesson-1")
  click_cells(tab, "C3")
  expect ask_twice(tab) == [
    "Look at Bo's ways to the station.",
    "With an awning on D1, Bo could reach the station for 2. That's drier than 3, so D1 is open.",
  ]
  expect tab.attribute(css(".trail .line"), "points")
    == "250,50 350,50 350,150 350,250 250,250 250,350"
  expect tab.texts(css("[data-kind=shortcut] .drop")) == ["1", "2"]
}

test "wrong marks come first, even if no clue is red, and a move closes the nudge" {
  tab = open_level("lesson-1")
  click_cells(tab, "A2 D1")
  expect ask_twice(tab) == ["You have 1 wrong mark.", "The mark on D1 is wrong. That cell is open."]
  tab.click("Undo")
  expect tab.count(css(".nudge, .target")) == 0 and tab.is_visible("Give me a nudge")
}

test "the N key alone solves a district" {
  tab = open_level("drizzle-1")
  for _ in 0..15 * 3 { tab.press("n") }
  expect tab.texts(css(".standing")) == ["Solved"]
}

test "a nudge counts every wrong mark, of either kind, and none that's right" {
  tab = open_level("lesson-1")
  click_cells(tab, "A2 D3 D3 D2 B3 B3 D1")
  expect ask_twice(tab)
    == ["You have 3 wrong marks.", "The mark on D1 is wrong. That cell is open."]
}

test "a saved mark on a building isn't called wrong, since nobody could take it back" {
  tab = open_level("lesson-1")
  marks = `"undecided", "awning"` + `, "undecided"`.repeat(14)
  tab.store(:unsent, progress_key, `{"marks": {"lesson-1": [` + marks + `]}}`)
  tab.reload()
  expect ask_twice(tab)[0] == "Look at Ada's ways to the station."
  tab.click("Mark it for me")
  expect drawing(tab) == "p#p./A##./..../##S#"
}

test "the N key alone solves the largest kind of district too" {
  set_time_limit(120s)
  tab = open_level("cloudburst-1")
  for _ in 0..tab.count(css(".cobbles")) * 3 { tab.press("n") }
  expect tab.texts(css(".standing")) == ["Solved"]
}

test "there's no nudge in the middle of a drag, or on a solved map" {
  tab = open_level("lesson-1")
  tab.point_at(cell("A2"), 20.0, 20.0)
  tab.pointer_down()
  tab.press("n")
  expect tab.count(css(".nudge")) == 0
  tab.pointer_up()
  tab.press("n")
  expect tab.count(css(".nudge")) == 1
  click_cells(tab, "A3 B3 C3")
  tab.press("n")
  expect tab.count(css(".nudge")) == 0
}

fn hold(tab: BrowserTab, key: Str, repeats: Int) {
  tab.key_down(key)
  for _ in 0..repeats { tab.key_repeat(key) }
  tab.key_up(key)
}

test "holding N only says where to look" {
  tab = open_level("drizzle-1")
  hold(tab, "n", 60)
  expect tab.texts(css(".standing")) == ["15 cells undecided"]
  expect tab.is_visible("Tell me more") and tab.count(css(".target")) == 0
  for _ in 0..2 { tab.press("n") }
  expect tab.texts(css(".standing")) == ["14 cells undecided"]
}

// How many stages have been given on a blank Lesson 1. Every third one marks one of its 7 cells.
fn stages_given(tab: BrowserTab) -> Int {
  3 * (7 - tab.count(css(".cobbles"))) + tab.count(css(".nudge, .target"))
}

test "each press of a key that nudges gives one stage, however long it's held" {
  set_time_limit(120s)
  button = css(".panel > button")
  (focus, key) =
    each((cell("A1"), "n"), ("Puzzles", "n"), (button, "n"), (button, "enter"), (button, "space"))

  var rng = random.new(each(0..3))
  tab = open_level("lesson-1")
  tab.focus(focus)
  for presses in 1..=7 {
    hold(tab, key, rng.below(6))
    expect stages_given(tab) == presses
  }
}

test "other keys repeat while they're held" {
  tab = open_level("lesson-1")
  click_cells(tab, "A2 A3 B3 D1")
  tab.key_down("ctrl")
  hold(tab, "z", 2)
  tab.key_up("ctrl")
  expect drawing(tab) == "p#p./A##./..../##S#"
  tab.focus(cell("A3"))
  hold(tab, "right", 2)
  expect tab.is_focused(cell("D3"))
  hold(tab, "s", 1)
  expect tab.attribute("Awning", "aria-pressed") == "true"
}
