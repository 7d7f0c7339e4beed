import random
import test_tabs { BrowserTab, css, open_tab }
import ./fairness { judge }
import ./test_helpers/drafts { draft_from, fair_words, names_of }
import ./test_helpers/making { click_signs, draw, fairness_of, link, numbers, picture, rings }
import ./test_helpers/playing { cell, click_cells }

with test_tabs

test "a new draft is told what it lacks" {
  tab = open_tab("/?make")
  expect tab.is_visible("A5: station") and fairness_of(tab) == "Add a person." and link(tab) is none
  tab.click("Person")
  click_cells(tab, "A1")
  expect numbers(tab) == "3" and fairness_of(tab) == "Add an awning." and link(tab) is none
  tab.click("Building")
  click_cells(tab, "A2")
  expect numbers(tab) == "5"
  click_cells(tab, "B1")
  expect numbers(tab) == "?" and fairness_of(tab) == "Ada at A1 can't reach the station."
  expect tab.is_visible("A1: Ada, walled in") and link(tab) is none
  tab.click("Undo")
  click_cells(tab, "A5")
  expect numbers(tab) == "5" and picture(tab) == "P..../#..../...../...../S...."
  expect tab.is_enabled("Redo") and rings(tab) == ""
}

test "the cells that can't be worked out are ringed, until a clue decides them" {
  tab = open_tab("/?make")
  draw(tab, "P#../A##./AAA./##S#")
  expect fairness_of(tab) == "4 cells can't be worked out." and rings(tab) == "C1 D1 D2 D3"
  click_signs(tab, "D")
  expect fairness_of(tab) == "1 cell can't be worked out." and rings(tab) == "C1"
  click_signs(tab, "1")
  expect fairness_of(tab) == fair_words and rings(tab) == ""
}

// In the next test's draft, each building beyond the first 36 takes away one of six rings.
fn is_current(tab: BrowserTab) -> Bool {
  left = 6 - (tab.count(css(".board .building")) - 36)
  shown = (tab.texts(css(".verdict")).join(""), tab.count(css(".board .ring")))
  shown == ("Checking…", 0) or shown == ("{left} cells can't be worked out.", left)
}

test "a large draft never shows the rings or the fairness of the one before" {
  set_time_limit(120s)
  tab = open_tab("/?make")
  rest = "/.######/.######/.######/.######/.######/S######"
  draw(tab, "PA.....{rest}")
  expect fairness_of(tab) == "6 cells can't be worked out." and rings(tab) == "B1 C1 D1 E1 F1 G1"

  always(
    () => is_current(tab),
    () => {
      for name in ["G1", "F1"] { tab.press_in(cell(name), "b") }
      expect fairness_of(tab) == "4 cells can't be worked out."
      for key in ["ctrl+z", "ctrl+z", "ctrl+shift+z"] { tab.press(key) }
      expect fairness_of(tab) == "5 cells can't be worked out."
    },
  )
}

test "whatever is painted, the page shows the numbers and rings of what's drawn" {
  set_time_limit(120s)
  side = each(4, 7)
  var rng = random.new(side)
  tab = open_tab("/?make")
  tab.click("{side} × {side}")
  for _ in 0..5 {
    for _ in 0..6 {
      key = ["a", "a", "p", "p", "b", "s", "o", "ctrl+z"][rng.below(8)]
      tab.press_in(css("#cell-{rng.below(side * side)}"), key)
    }

    draft = draft_from(picture(tab))
    expect fairness_of(tab) == judge(draft).words(draft)
    expect rings(tab) == names_of(draft, judge(draft).rings())
    worked_out = draft.plan().people().map(at => draft.numbers()[at].map(it => "{it}") else "?")
    expect numbers(tab) == worked_out.join(" ")
  }
}
