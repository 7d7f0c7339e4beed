// What an address opens.
import test_tabs { css, open_tab, role, wait }
import ./test_helpers/playing { bad_link_notice, click_cells, drawing, open_level }

with test_tabs

test "a link that names no puzzle says so" {
  expect open_level("hail-3").texts(role(:alert)) == [bad_link_notice]
}

test "an address with both play and make plays, even if it names no puzzle" {
  tab = open_tab("/?play=lesson-2&make")
  expect tab.texts(css("h2")) == ["Lesson 2: The long way round"] and tab.count(role(:alert)) == 0
  tab.visit("/?make&play=hail-3")
  expect tab.texts(css("h2")) == ["Lesson 2: The long way round"]
  expect tab.texts(role(:alert)) == [bad_link_notice]
}

test "keys do nothing while a district is being made, and leaving abandons it" {
  tab = open_level("lesson-1")
  click_cells(tab, "A2")
  tab.click("Puzzles")
  tab.click("Drizzle 1")
  expect tab.is_visible("The clouds are gathering…")
  tab.press("ctrl+z")
  tab.back()
  wait(1s)
  expect drawing(tab) == "p#p./A##./..../##S#"
}
