// The first half of a double click can uncover the map, or Remix's question, under the second.
import test_tabs { BoundingBox, BrowserTab, css, open_blank_tab, role, wait }
import ./making { click_signs, draw, link, picture }
import ./playing { cell, click_cells, drawing, open_level }

with test_tabs

// A point in the window.
data Spot { x: F64, y: F64 }

fn middle(box: BoundingBox) -> Spot {
  Spot { x: box.x + box.width / 2.0, y: box.y + box.height / 2.0 }
}

fn open_device(address: Str, is_phone: Bool) -> BrowserTab {
  tab = open_blank_tab()
  if is_phone { tab.add_touch_screen() }
  tab.visit(address)
  if is_phone { tab.resize(390, 844) } else { tab.resize(1366, 768) }
  tab
}

// Clicks or taps whatever is at this spot.
fn press_at(tab: BrowserTab, spot: Spot, is_phone: Bool) {
  top = if tab.count(role(:dialog)) == 1 { role(:dialog) } else { css("body") }
  box = tab.bounding_box(top)
  if is_phone {
    tab.finger_down(top, spot.x - box.x, spot.y - box.y)
    tab.finger_up()
  } else {
    tab.point_at(top, spot.x - box.x, spot.y - box.y)
    tab.pointer_down()
    tab.pointer_up()
  }
}

fn double_press(tab: BrowserTab, target: Str, is_phone: Bool, gap: Duration) {
  wait(1s)
  spot = middle(tab.bounding_box(target))
  press_at(tab, spot, is_phone)
  wait(gap)
  press_at(tab, spot, is_phone)
}

test "a double click in Puzzles doesn't paint the map that it opens" {
  set_time_limit(120s)
  gap = each(100ms, 300ms)
  tab = open_device("/?make", is_phone: false)
  draw(tab, ".AAP/PP.A/##.A/SA..")
  click_signs(tab, "4 B C")
  tab.visit("/?play=lesson-2")
  tab.click("Puzzles")
  double_press(tab, "Make your own", is_phone: false, gap)
  expect picture(tab) == ".AAP/PP.A/##.A/SA.." and link(tab) == "home-ppp2-43pp-xxpp-sppp-xxx1-x21x"
  tab.click("Puzzles")
  double_press(tab, "Lesson 3: Street signs", is_phone: false, gap)
  expect drawing(tab) == "p#../.#.p/...#/##S."
}

test "nor does a double tap" {
  set_time_limit(120s)
  tab = open_device("/?play=lesson-2", is_phone: true)
  tab.tap("Puzzles")
  double_press(tab, "Lesson 1: Not a drop", is_phone: true, gap: 100ms)
  expect drawing(tab) == "p#p./.##./..../##S#"
}

test "two quick clicks or taps on a cell count as two" {
  set_time_limit(120s)
  is_phone = each(false, true)
  tab = open_device("/?play=lesson-2", is_phone)
  double_press(tab, cell("A1"), is_phone, gap: 100ms)
  expect tab.is_visible("A1: open")
}
