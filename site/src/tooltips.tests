import test_tabs { css, role, wait }
import ./playing { cell, open_level }

with test_tabs

test "after reading a sign's tooltip, the cell below it can be clicked" {
  tab = open_level("lesson-3")
  tab.hover(css(".sign[aria-label^=Candle]"))
  wait(1s)
  expect tab.texts(role(:tooltip)) == ["Candle Lane has 2 awnings. You've marked 0."]
  tab.point_at(cell("C1"), 60.0, 30.0)
  tab.pointer_down()
  tab.pointer_up()
  expect tab.is_visible("C1: awning")
}
