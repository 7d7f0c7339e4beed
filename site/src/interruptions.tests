// Things that can happen between a press on the map and its release.
import test_tabs { css }
import ./playing { cell, drawing, open_level, wait_for_map }

with test_tabs

test "a drag that's left by Back isn't still under way after Forward" {
  tab = open_level("drizzle-1")
  tab.click("Puzzles")
  tab.click("Lesson 1: Not a drop")
  tab.hover(cell("A3"))
  tab.pointer_down()
  tab.back()
  expect tab.is_visible("The clouds are gathering…")
  tab.forward()
  tab.pointer_up()
  tab.click("Give me a nudge")
  expect tab.count(css(".nudge")) == 1
  expect drawing(tab) == "p#p./.##./..../##S#"
}
