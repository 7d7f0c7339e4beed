// The first half of a double click can uncover the map, or Remix's question, under the second.
import random
import test_tabs { BrowserTab, css, open_blank_tab, role, wait }
import ./test_helpers/drafts { fair_link, fair_picture, fair_signs }
import ./test_helpers/layout { WindowPoint, middle }
import ./test_helpers/making { click_signs, draw, link, picture }
import ./test_helpers/playing { cell, click_cells, drawing }
import ./test_helpers/saves { draft_key, progress_key }

with test_tabs

fn open_device(address: Str, is_phone: Bool) -> BrowserTab {
  tab = open_blank_tab()
  if is_phone { tab.add_touch_screen() }
  tab.visit(address)
  if is_phone { tab.resize(390, 844) } else { tab.resize(1366, 768) }
  tab
}

// Clicks or taps whatever is at this point.
fn press_at(tab: BrowserTab, point: WindowPoint, is_phone: Bool) {
  top = if tab.count(role(:dialog)) == 1 { role(:dialog) } else { css("body") }
  box = tab.bounding_box(top)
  if is_phone {
    tab.finger_down(top, point.x - box.x, point.y - box.y)
    tab.finger_up()
  } else {
    tab.point_at(top, point.x - box.x, point.y - box.y)
    tab.pointer_down()
    tab.pointer_up()
  }
}

fn double_press(tab: BrowserTab, target: Str, is_phone: Bool, gap: Duration) {
  wait(1s)
  point = middle(tab.bounding_box(target))
  press_at(tab, point, is_phone)
  wait(gap)
  press_at(tab, point, is_phone)
}

test "a double click in Puzzles doesn't paint the map that it opens" {
  set_time_limit(120s)
  gap = each(100ms, 300ms)
  tab = open_device("/?make", is_phone: false)
  draw(tab, fair_picture)
  click_signs(tab, fair_signs)
  tab.visit("/?play=lesson-2")
  tab.click("Puzzles")
  double_press(tab, "Make your own", is_phone: false, gap)
  expect picture(tab) == fair_picture and link(tab) == fair_link
  tab.click("Puzzles")
  double_press(tab, "Lesson 3: Street signs", is_phone: false, gap)
  expect drawing(tab) == "p#../.#.p/...#/##S."
}

test "a double tap in Puzzles doesn't paint the map that it opens" {
  set_time_limit(120s)
  tab = open_device("/?play=lesson-2", is_phone: true)
  tab.tap("Puzzles")
  double_press(tab, "Lesson 1: Not a drop", is_phone: true, gap: 100ms)
  expect drawing(tab) == "p#p./.##./..../##S#"
}

test "two quick clicks or taps on a cell count as two" {
  set_time_limit(120s)
  is_phone = each(false, true)
  tab = open_device("/?play=lesson-2", is_phone)
  double_press(tab, cell("A1"), is_phone, gap: 100ms)
  expect tab.is_visible("A1: open")
}

fn saves(tab: BrowserTab) -> (Text?, Text?) {
  progress = tab.stored(:unsent, progress_key)?.cut_text(`"marks"`).1
  (progress.map(it => "{it}"), tab.stored(:unsent, draft_key))
}

test "no double click or tap that begins on a dialog changes what's under it" {
  set_time_limit(120s)
  (address, is_phone) = (each("/?make", "/?play=lesson-5"), each(false, true))
  var rng = random.new(address.size)
  tab = open_device("/", is_phone)
  tab.visit(address)
  click_cells(tab, "B1")
  (before, board) = (saves(tab), tab.bounding_box(css(".board")))
  drift = if is_phone { 20.0 } else { 4.0 }
  for opener in ["Puzzles", "How to play"] {
    for _ in 0..8 {
      wait(1s)
      tab.click(opener)
      wait(1s)
      x = board.x + drift + rng.float() * (board.width - 2.0 * drift)
      y = board.y + rng.float() * board.width
      press_at(tab, WindowPoint { x, y }, is_phone)
      wait(Duration.from_ms(rng.below(450)))
      press_at(
        tab,
        WindowPoint { x: x + rng.float() * drift, y: y - rng.float() * drift },
        is_phone,
      )
      expect saves(tab) == before
      if tab.address() == address { tab.press("escape") } else { tab.back() }
    }
  }
}

test "a double press that begins on a sign's place and strays onto a cell doesn't paint it" {
  set_time_limit(120s)
  is_phone = each(false, true)
  tab = open_device("/?make", is_phone)
  box = tab.bounding_box(cell("A1"))
  for x in [box.x - 4.0, box.x + 4.0] {
    press_at(tab, WindowPoint { x, y: middle(box).y }, is_phone)
  }

  expect picture(tab) == "...../...../...../...../S...."
}

test "a double press on a solved map's buttons paints nothing, and doesn't answer Remix's question" {
  set_time_limit(120s)
  is_phone = each(false, true)
  tab = open_device("/?make", is_phone)
  click_cells(tab, "B1")
  tab.visit("/?play=lesson-1")
  click_cells(tab, "A2 A3 B3 C3")
  before = saves(tab)
  for answer in ["Keep it", "Close", "Replace it"] {
    tab.hover("Remix")
    double_press(tab, "Remix", is_phone, gap: 300ms)
    expect tab.is_visible("Replace your draft?") and saves(tab) == before
    double_press(tab, answer, is_phone, gap: 300ms)
  }

  expect picture(tab) == "P#P./A##./AAA./##S#"
  before_playing = saves(tab)
  tab.hover("Play it")
  double_press(tab, "Play it", is_phone, gap: 300ms)
  tab.visit("/?play=lesson-1")
  tab.hover("Next puzzle")
  double_press(tab, "Next puzzle", is_phone, gap: 300ms)
  expect tab.address() == "/?play=lesson-2" and saves(tab) == before_playing
}

test "a press that comes half a second later, or on another cell, is a press of its own" {
  set_time_limit(120s)
  is_phone = each(false, true)
  tab = open_device("/?play=lesson-2", is_phone)
  tab.click("Puzzles")
  wait(1s)
  point = middle(tab.bounding_box("Make your own"))
  press_at(tab, point, is_phone)
  press_at(tab, middle(tab.bounding_box(cell("E5"))), is_phone)
  expect tab.is_visible("E5: awning")

  tab.click("Puzzles")
  double_press(tab, "Make your own", is_phone, gap: 550ms)
  expect picture(tab).bytes.count(symbol => symbol == 'A') == 2
}

test "a double click on a Remix that doesn't ask presses nothing beside the draft that it opens" {
  set_time_limit(120s)
  tab = open_device("/?play=lesson-1", is_phone: false)
  click_cells(tab, "A2 A3 B3 C3")
  remix = tab.bounding_box("Remix")
  tab.click("Remix")
  size = tab.bounding_box("6 × 6")
  expect size.overlaps(remix)
  tab.back()
  wait(1s)

  point = WindowPoint { x: middle(size).x, y: max(size.y, remix.y) + 2.0 }
  for _ in 0..2 { press_at(tab, point, is_phone: false) }
  expect picture(tab) == "P#P./A##./AAA./##S#"
}
