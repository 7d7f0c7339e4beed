import test_tabs { css, open_tab }
import ./test_helpers/drafts { fair_link, fair_picture, fair_signs }
import ./test_helpers/making { draw, link, open_draft, picture, remark, signs, verdict }
import ./test_helpers/playing { cell, click_cells, drawing }

with test_tabs

test "a draft has a link just while it's fair" {
  tab = open_tab("/?make")
  draw(tab, "P#../A##./AAA./##S#")
  expect link(tab) is none
  tab.click("Add a clue")
  expect link(tab) == "home-0x3p-pxxp-pppp-xxsx-xxxx-xxxx"
  click_cells(tab, "D2")
  expect link(tab) is none
  tab.click("Add a clue")
  expect link(tab) == "home-0x2p-pxxp-pppp-xxsx-x2xx-xxxx"
}

test "a large draft's link goes at once when it's changed" {
  set_time_limit(120s)
  tab = open_tab("/?make")
  draw(tab, "P######/A######/A######/A######/A######/A######/S######")
  expect verdict(tab).starts_with("Fair") and link(tab) is not none
  tab.press_in(cell("G1"), "o")
  expect link(tab) is none
}

test "Copy link copies the whole address that shows, and it opens in a friend's browser" {
  tab = open_draft(fair_picture, fair_signs)
  tab.click("Copy link")
  expect remark(tab) == "Link copied." and tab.copied() == tab.value("Link")
  expect tab.value("Link").starts_with("http") and link(tab) == fair_link

  friend = open_tab("/?play={fair_link}", browser: "friend")
  expect drawing(friend) == "...p/pp../##../S..."
}

test "Play it opens the district unmarked, and Back finds the draft as it was" {
  tab = open_draft(fair_picture, fair_signs)
  tab.click("Play it")
  expect tab.address() == "/?play={fair_link}" and tab.texts(css("h2")) == ["A homemade district"]
  expect drawing(tab) == "...p/pp../##../S..."
  click_cells(tab, "A1")
  tab.back()
  expect picture(tab) == fair_picture and link(tab) == fair_link
  tab.click("Undo")
  expect signs(tab) == "4=1 B=2"
}

test "no verdict or remark moves the map or changes the panel's height, and each fits its box" {
  set_time_limit(120s)
  (width, height) = each((305, 640), (667, 375), (1280, 800))
  tab = open_tab("/?make")
  tab.resize(width, height)
  draw(tab, "A#../A##./AAA./##S#")
  tab.focus(cell("A1"))
  before = tab.bounding_boxes(css(".cells, .panel"))
  var seen = Set.of([verdict(tab)])
  for key in "p down b ctrl+z o down o right o right o".split(' ') {
    tab.press(key)
    seen.add(verdict(tab))
    expect tab.bounding_boxes(css(".cells, .panel")) == before
  }

  for _ in 0..4 { tab.press("ctrl+z") }
  tab.focus("Add a clue")
  after = tab.bounding_boxes(css(".cells, .panel"))
  tab.press("enter")
  seen.add(verdict(tab))
  expect seen.size >= 5 and link(tab) is not none and remark(tab) != ""
  expect tab.bounding_boxes(css(".cells, .panel")) == after
  expect tab.bounding_box(css(".report > div")).height < tab.bounding_box(css(".report")).height
  expect not tab.overflows_horizontally(css("html"))
}
