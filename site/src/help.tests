import test_tabs { css, open_tab, role }
import ./test_helpers/making { picture }
import ./test_helpers/playing { click_cells }

with test_tabs

test "the help opens and closes, and keys don't reach the game behind it" {
  tab = open_tab("/")
  tab.click("How to play")
  expect tab.count(css(".rule")) == 4
  tab.press("n")
  tab.press("escape")
  expect tab.count(css(".rule")) == 0 and tab.is_visible("Give me a nudge")
}

test "How to play tells of making, and its keys don't reach the draft" {
  tab = open_tab("/?make")
  click_cells(tab, "A1")
  tab.click("How to play")
  for words in [
    "Make your own",
    "Remix",
    "Add a clue",
    "Play it",
    "Copy link",
    "A, O, B, P and S",
    "Another size keeps your drawing, fixed at the bottom left",
  ] {
    expect tab.has_text(role(:dialog), words)
  }

  for key in ["ctrl+z", "escape"] { tab.press(key) }
  expect picture(tab) == "A..../...../...../...../S...."
}
