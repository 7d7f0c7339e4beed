import test_tabs { BrowserTab }
import ./playing { open_level }

with test_tabs

fn expect_on_one_line(tab: BrowserTab) {
  for button in ["Redo", "Start over"] {
    expect tab.bounding_box(button).y == tab.bounding_box("Undo").y
  }
}

test "Start over is on one line with Undo and Redo" {
  set_time_limit(120s)
  tab = open_level("cloudburst-2")
  for (width, height) in [(1280, 800), (320, 640)] {
    tab.resize(width, height)
    expect_on_one_line(tab)
  }
}
