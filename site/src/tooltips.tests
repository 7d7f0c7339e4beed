import test_tabs { css, role, wait }
import ./test_helpers/playing { cell, click_cells, open_level }

with test_tabs

test "after reading a sign's tooltip, the cell below it can be clicked" {
  tab = open_level("lesson-3")
  tab.hover(css(".sign[aria-label^=Candle]"))
  wait(1s)
  expect tab.texts(role(:tooltip)) == ["Candle Lane has 2 awnings. You've marked 0."]
  tab.point_at(cell("C1"), 60.0, 30.0)
  tab.pointer_down()
  tab.pointer_up()
  expect tab.is_visible("C1: awning")
}

test "the pointer reaches whatever is under any tooltip" {
  set_time_limit(120s)
  tab = open_level("lesson-3")
  click_cells(tab, "A2 A3")
  tab.click("Undo")

  tips = ["Start over", "Redo", "Undo", "Candle", "Draper", "Third", "Fourth"]
  expect tab.count(css("[data-tip]")) == tips.size
  for words in tips {
    tab.hover(css("[data-tip^='{words}']"))
    wait(1s)
    expect tab.has_text(role(:tooltip), words)

    // This step fails if it hits the tooltip, which isn't inside <main>.
    (tip, area) = (tab.bounding_box(role(:tooltip)), tab.bounding_box(css("main")))
    tab.point_at(css("main"), tip.x + tip.width / 2.0 - area.x, tip.y + tip.height / 2.0 - area.y)
  }
}
