import test_tabs { css, open_tab, role }
import ./test_helpers/making { draw, numbers, picture, remark }
import ./test_helpers/playing { cell, click_cells, drawing, open_level }
import ./test_helpers/saves { progress_key }

with test_tabs

test "Puzzles opens a new draft" {
  tab = open_tab("/")
  tab.click("Puzzles")
  tab.click("Make your own")
  expect tab.address() == "/?make" and tab.count(role(:dialog)) == 0
  expect tab.title() == "Make your own · The Driest Way Home"
  expect picture(tab) == "...../...../...../...../S...."
  expect tab.is_disabled("Undo") and tab.is_disabled("Start over")
  tab.click("Puzzles")
  expect tab.texts(css("a[aria-current]")) == ["Make your own"]
}

test "each brush paints, and a right click opens" {
  set_time_limit(120s)
  tab = open_tab("/?make")
  click_cells(tab, "A1 B1 C1 D1 E1")
  for (brush, name) in [("Open", "B1"), ("Building", "C1"), ("Person", "D1"), ("Station", "E1")] {
    tab.click(brush)
    click_cells(tab, name)
  }

  expect picture(tab) == "A.#PS/...../...../...../....."
  labels = ["C1: building", "D1: Ada, number 0", "E1: station"]
  expect labels.all(label => tab.is_visible(label))
  tab.right_click(cell("D1"))
  expect tab.is_visible("A1: awning") and tab.is_visible("B1: open")
  expect picture(tab) == "A.#.S/...../...../...../....."
}

test "a draft can be painted by keys alone" {
  tab = open_tab("/?make")
  tab.press_in("Building", "enter")
  tab.focus(cell("A1"))
  for key in "space right a right p down s left b o left a backspace down a ctrl+z".split(' ') {
    tab.press(key)
  }

  expect picture(tab) == "#AP../..S../...../...../....."
  tab.press("ctrl+shift+z")
  expect tab.is_focused("A3: awning, can't be worked out")
}

test "Undo and Redo cover a change of size, and Start over, which keeps the size" {
  set_time_limit(120s)
  tab = open_tab("/?make")
  click_cells(tab, "B2")
  tab.click("4 × 4")
  click_cells(tab, "D4")
  tab.click("4 × 4")
  tab.click("Start over")
  pictures = [
    "..../..../..../S...",
    ".A../..../..../S..A",
    ".A../..../..../S...",
    "...../.A.../...../...../S....",
  ]

  for at, expected in pictures {
    if at > 0 { tab.click("Undo") }
    expect picture(tab) == expected
  }

  tab.click("Redo")
  tab.click("Redo")
  expect picture(tab) == pictures[1] and tab.attribute("4 × 4", "aria-pressed") == "true"
}

test "the train seats 26, and the largest draft fits a small phone" {
  set_time_limit(120s)
  tab = open_tab("/?make")
  crowded = "PPPPPPPP/PPPPPPPP/PPPPPPPP/PP....../......../......../......../S......."
  draw(tab, crowded)
  expect tab.is_visible("H1: Hugo, number 13") and tab.is_visible("B4: Zoe, number 4")
  expect numbers(tab).starts_with("6 7 8 9 10 11 12 13 ")
  tab.click("Person")
  click_cells(tab, "C4")
  expect remark(tab) == "The train seats 26." and picture(tab) == crowded
  tab.click("Undo")
  expect remark(tab) == "" and tab.is_visible("B4: open")

  // 305 is what a desktop's scrollbar leaves of 320.
  for width in [320, 305] {
    tab.resize(width, 640)
    expect not tab.overflows_horizontally(css("html"))
    expect tab.bounding_box(cell("H8")).width >= 32.0
  }
}

test "no key reaches a puzzle from the draft, and the last level is still the one to resume" {
  tab = open_level("lesson-2")
  click_cells(tab, "A1")
  saved = tab.stored(:unsent, progress_key)
  tab.click("Puzzles")
  tab.click("Make your own")
  for key in ["n", "n", "n", "s", "ctrl+z"] { tab.press(key) }
  click_cells(tab, "B1")
  expect tab.stored(:unsent, progress_key) == saved
  tab.back()
  expect drawing(tab) == "A.p#/.#.p/.#+#/..S#" and tab.attribute("Awning", "aria-pressed") == "true"
}

test "a puzzle has the marks that another tab made while the draft was open" {
  set_time_limit(120s)
  (other, tab) = (open_level("lesson-1"), open_level("lesson-1"))
  tab.click("Puzzles")
  tab.click("Make your own")
  click_cells(other, "A2")
  tab.back()
  expect drawing(tab) == "p#p./A##./..../##S#"
}

test "random clicks, keys and reloads never break the draft" {
  set_time_limit(120s)
  tab = open_tab("/?make")
  draw(tab, ".AAP/P..A/##.A/SA..")
  tab.run_random_steps(80)
}
