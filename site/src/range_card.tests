import test_tabs { BrowserTab, css }
import ./test_helpers/playing { click_cells, open_level, wait_for_map }

with test_tabs

test "a person's hint shows both extremes, and draws a route for each" {
  tab = open_level("lesson-2")
  click_cells(tab, "C1")
  expect tab.texts(css(".hint h3, .figure")) == ["Ada at C1", "0", "2"]
  expect tab.texts(css(".within")) == ["0", "1", "2"] and tab.texts(css(".wanted")) == ["0"]
  expect tab.attribute(css("[data-kind=best] .line"), "points")
    == "250,50 150,50 50,50 50,150 50,250 50,350 150,350 250,350"
  expect tab.attribute(css("[data-kind=worst] .line"), "points") == "250,50 250,150 250,250 250,350"
  expect tab.count(css("[data-kind=best] .drop")) == 0
  expect tab.texts(css("[data-kind=worst] .drop")) == ["1", "2"]
}

test "the hint follows the marks, and says which way a number is broken" {
  tab = open_level("lesson-3")
  click_cells(tab, "A1")
  for (cells, low, high, conclusion) in [
    ("D1", "0", "4", "1 is within the range, with room on both sides."),
    ("A2 A3 B3", "0", "1", "1 is already the worst case, so that mustn't get any drier."),
    ("C3", "0", "0", "Too dry. Your awnings make a route that beats 1."),
    ("C3", "1", "1", "Exactly 1, as it should be."),
    ("B3", "2", "2", "Too wet. No route can be as dry as 1 any more."),
    ("B3", "1", "2", "1 is only just in reach, so the best case mustn't get any wetter."),
  ] {
    click_cells(tab, cells)
    expect tab.texts(css(".figure, .conclusion")) == [low, high, conclusion]
  }
}

test "the hint closes by its button, Escape, a second click or a change of level" {
  tab = open_level("lesson-1")
  for way in 0..4 {
    click_cells(tab, "A1")
    expect tab.count(css(".hint, .trail")) == 3
    match way {
      0 => tab.click("Close hint")
      1 => tab.press("escape")
      2 => click_cells(tab, "A1")
      else => {
        tab.click("Puzzles")
        tab.click("Drizzle 1")
        wait_for_map(tab)
      }
    }

    expect tab.count(css(".hint, .trail")) == 0
  }
}

fn expect_numbers_apart(tab: BrowserTab) {
  boxes = tab.bounding_boxes(css(".gauge span"))
  for at in 1..boxes.size {
    expect boxes[at].x - (boxes[at - 1].x + boxes[at - 1].width) >= 3.0
  }
}

test "the numbers on a long gauge don't run together" {
  set_time_limit(120s)
  tab = open_level("cloudburst-25")
  tab.resize(360, 640)
  click_cells(tab, "D1")
  expect tab.texts(css(".figure")) == ["1", "17"]
  expect_numbers_apart(tab)
}

test "every gauge of a large map can be read on the smallest phone" {
  set_time_limit(120s)
  tab = open_level("cloudburst-25")

  // With every cell open, the best case is as high as the worst.
  if each(false, true) {
    for cell in 0..64 { tab.press_in(css("#cell-{cell}"), "o") }
  }

  tab.resize(320, 640)
  for cell in 0..64 {
    number = tab.texts(css(".crowd [data-cell='{cell}']"))
    if number.is_empty() { continue }
    tab.press_in(css("#cell-{cell}"), "enter")
    expect_numbers_apart(tab)
    expect not tab.overflows_horizontally(css(".gauge")) and tab.texts(css(".wanted")) == number
    lit = tab.texts(css(".within span"))
    expect tab.texts(css(".figure")) == [lit[0], lit[lit.size - 1]]
  }
}
