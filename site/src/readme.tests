// README.md's two examples, step by step.
import test_tabs { css, open_tab }
import ./test_helpers/drafts { fair_link, fair_words }
import ./test_helpers/making { click_signs, fairness_of, remark }
import ./test_helpers/playing { click_cells, drawing, go_to }

with test_tabs

test "README.md's first puzzle is solved as it shows" {
  tab = open_tab("/")
  expect drawing(tab) == "p#p./.##./..../##S#" and tab.texts(css(".crowd text")) == ["0", "3"]
  click_cells(tab, "A2 A3 B3 C3")
  expect tab.texts(css(".tally")) == ["2 people took 10 steps, 3 of them in the rain."]
}

test "README.md's district is made and shared as it shows" {
  set_time_limit(120s)
  tab = open_tab("/")
  go_to(tab, "Make your own")
  tab.click("4 × 4")
  expect tab.is_visible("A4: station")
  for (brush, cells) in [("Awning", "B1 C1 D2 D3 B4"), ("Building", "A3 B3"), ("Person", "D1 A2")] {
    tab.click(brush)
    click_cells(tab, cells)
  }

  click_signs(tab, "4 B C")
  expect fairness_of(tab) == "11 cells can't be worked out."
  tab.click("Add a clue")
  expect remark(tab) == "Added a person on B2." and fairness_of(tab) == fair_words
  tab.click("Copy link")
  expect tab.copied()?.ends_with("/?play={fair_link}") == true
}
