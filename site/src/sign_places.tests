import test_tabs { css, open_tab }
import ./test_helpers/making { click_signs, open_draft, signs }
import ./test_helpers/playing { click_cells }

with test_tabs

test "a click adds or removes a sign, whose count follows the awnings" {
  tab = open_draft(".AAP/P..A/##.A/SA..", "4 B C")
  expect signs(tab) == "4=1 B=2 C=1"
  click_cells(tab, "C4")
  click_signs(tab, "B")
  expect signs(tab) == "4=2 C=2"
  expect tab.is_visible("Candle Lane: sign of 2") and tab.is_visible("Baker Lane: no sign")
  tab.click("Undo")
  expect signs(tab) == "4=2 B=2 C=2"
}

test "Tab stops once at each edge, and the arrows move along it" {
  tab = open_tab("/?make")
  tab.focus("How to play")
  for key in "tab right right enter tab end down up space tab".split(' ') { tab.press(key) }
  expect signs(tab) == "4=0 C=0" and tab.is_focused("A1: open")
}

test "each button lies over its own place, clear of the cells, and has room for a finger" {
  set_time_limit(120s)
  tab = open_tab("/?make")
  side = each(4, 8)
  tab.click("{side} × {side}")
  for width in [1280, 320] {
    tab.resize(width, 640)
    cells = tab.bounding_box(css(".cells"))
    for place in 0..2 * side {
      button = tab.bounding_box(css("#sign-{place}"))
      drawn = tab.bounding_box(css("[data-place='{place}']"))
      expect button.x <= drawn.x and drawn.x + drawn.width <= button.x + button.width
      expect button.y <= drawn.y and drawn.y + drawn.height <= button.y + button.height
      expect button.x >= 0.0 and min(button.width, button.height) >= 24.0
      expect not button.overlaps(cells)
    }
  }
}
