import test_tabs { BrowserTab, css, open_blank_tab }
import ./test_helpers/playing { open_level }

with test_tabs

fn expect_on_one_line(tab: BrowserTab) {
  for button in ["Redo", "Start over"] {
    expect tab.bounding_box(button).y == tab.bounding_box("Undo").y
  }
}

test "Start over is on one line with Undo and Redo" {
  set_time_limit(120s)
  tab = open_level("cloudburst-2")
  for (width, height) in [(1280, 800), (320, 640)] {
    tab.resize(width, height)
    expect_on_one_line(tab)
  }
}

test "at any width the three stay together, and Start over is never under a brush" {
  set_time_limit(120s)
  tab = open_blank_tab()

  // Buttons are larger on a touch screen.
  if each(false, true) { tab.add_touch_screen() }
  tab.visit("/")
  for width in 280..900 by 20 {
    tab.resize(width, 640)
    expect_on_one_line(tab)
    brushes = tab.bounding_box(css(".brushes"))
    expect tab.bounding_box("Start over").x >= brushes.x + brushes.width
    expect not tab.overflows_horizontally(css("html"))
  }
}
