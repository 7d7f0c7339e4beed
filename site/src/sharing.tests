import test_tabs { css, open_tab }
import ./test_helpers/drafts { fair_link, fair_picture, fair_signs }
import ./test_helpers/making { draw, fairness_of, link, open_draft, picture, remark, signs }
import ./test_helpers/playing { cell, click_cells, drawing }

with test_tabs

test "a draft has a link just while it's fair" {
  tab = open_tab("/?make")
  draw(tab, "P#../A##./AAA./##S#")
  expect link(tab) is none
  tab.click("Add a clue")
  expect link(tab) == "home-0x3p-pxxp-pppp-xxsx-xxxx-xxxx"
  click_cells(tab, "D2")
  expect link(tab) is none
  tab.click("Add a clue")
  expect link(tab) == "home-0x2p-pxxp-pppp-xxsx-x2xx-xxxx"
}

test "a large draft's link goes at once when it's changed" {
  set_time_limit(120s)
  tab = open_tab("/?make")
  draw(tab, "P######/A######/A######/A######/A######/A######/S######")
  expect fairness_of(tab).starts_with("Fair") and link(tab) is not none
  tab.press_in(cell("G1"), "o")
  expect link(tab) is none
}

test "Copy link copies the whole address that shows, and it opens in a friend's browser" {
  tab = open_draft(fair_picture, fair_signs)
  tab.click("Copy link")
  expect remark(tab) == "Link copied." and tab.copied() == tab.value("Link")
  expect tab.value("Link").starts_with("http") and link(tab) == fair_link

  friend = open_tab("/?play={fair_link}", browser: "friend")
  expect drawing(friend) == "...p/pp../##../S..."
}

test "Play it opens the district unmarked, and Back finds the draft as it was" {
  tab = open_draft(fair_picture, fair_signs)
  tab.click("Play it")
  expect tab.address() == "/?play={fair_link}" and tab.texts(css("h2")) == ["A homemade district"]
  expect drawing(tab) == "...p/pp../##../S..."
  click_cells(tab, "A1")
  tab.back()
  expect picture(tab) == fair_picture and link(tab) == fair_link
  tab.click("Undo")
  expect signs(tab) == "4=1 B=2"
}
