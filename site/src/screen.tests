// What an address opens.
import test_tabs { role, wait }
import ./test_helpers/playing { bad_link_notice, click_cells, drawing, open_level }

with test_tabs

test "a link that names no puzzle says so" {
  expect open_level("hail-3").texts(role(:alert)) == [bad_link_notice]
}

test "keys do nothing while a district is being made, and leaving abandons it" {
  tab = open_level("lesson-1")
  click_cells(tab, "A2")
  tab.click("Puzzles")
  tab.click("Drizzle 1")
  expect tab.is_visible("The clouds are gathering…")
  tab.press("ctrl+z")
  tab.back()
  wait(1s)
  expect drawing(tab) == "p#p./A##./..../##S#"
}
