import test_tabs { BrowserTab, open_tab, wait }
import ./test_helpers/drafts { fair_words }
import ./test_helpers/making {
  draw, fairness_of, numbers, open_draft, picture, remark, rings, signs,
}
import ./test_helpers/playing { cell, click_cells }

with test_tabs

test "a person makes a draft fair, and after another awning so does a sign" {
  set_time_limit(120s)
  tab = open_tab("/?make")
  expect tab.is_disabled("Add a clue")
  draw(tab, "P#../A##./AAA./##S#")
  expect numbers(tab) == "0"
  tab.click("Add a clue")
  expect picture(tab) == "P#P./A##./AAA./##S#"
    and numbers(tab) == "0 3"
    and fairness_of(tab) == fair_words
  expect remark(tab) == "Added a person on C1." and tab.is_disabled("Add a clue")

  click_cells(tab, "D2")
  expect numbers(tab) == "0 2" and rings(tab) == "D1 D2 D3" and remark(tab) == ""
  tab.click("Add a clue")
  expect signs(tab) == "2=2" and fairness_of(tab) == fair_words
  expect remark(tab) == "Added a sign on Second Street."
  tab.click("Undo")
  expect signs(tab) == "" and rings(tab) == "D1 D2 D3"
}

test "a clue makes a draft fair that took a guess, and is saved" {
  tab = open_draft(".AAP/P..A/##.A/SA..", "4 B C")
  expect numbers(tab) == "2 4" and fairness_of(tab) == "11 cells can't be worked out."
  tab.click("Add a clue")
  tab.reload()
  expect tab.is_visible("B2: Cleo, number 3") and fairness_of(tab) == fair_words
}

test "if no one clue helps, Add a clue says so and changes nothing" {
  tab = open_draft("P#A./A#.A/A###/S###", "1 2 C D")
  tab.click("Add a clue")
  expect remark(tab) == "No one clue helps." and rings(tab) == "C1 D1 C2 D2"
  expect picture(tab) == "P#A./A#.A/A###/S###" and signs(tab) == "1=1 2=2 C=1 D=1"
  tab.click("Undo")
  expect signs(tab) == "1=1 2=2 C=1" and remark(tab) == ""
}

// Each of its three walled-in cells needs a sign of its own.
const large = "P#.####/A##.###/A###.##/A######/A######/A######/S######"

fn open_large() -> BrowserTab {
  tab = open_draft(large, "2")
  expect fairness_of(tab) == "2 cells can't be worked out." and rings(tab) == "C1 E3"
  tab
}

test "quick presses on a large draft each add a clue, until it's fair" {
  set_time_limit(120s)
  tab = open_large()
  tab.press_in("Add a clue", "enter")
  expect tab.is_visible("Looking for a clue…")
  for _ in 0..3 { tab.press("enter") }
  expect remark(tab) == "Added a sign on Third Street."
  expect signs(tab) == "1=0 2=1 3=1" and fairness_of(tab) == fair_words
}

test "a clue isn't added to a draft that has changed since it was asked for" {
  set_time_limit(120s)
  tab = open_large()
  other = open_tab("/?make")
  tab.press_in("Add a clue", "enter")
  tab.press("enter")
  expect tab.is_visible("Looking for a clue…")
  painter = if each(true, false) { tab } else { other }
  painter.press_in(cell("C1"), "a")
  wait(10s)
  expect picture(tab) == large.replace("P#.", "P#A") and signs(tab) == "2=1"
  expect remark(tab) == "" and rings(tab) == "C1 E3"
}

test "another size abandons a search for a clue, but the present size does nothing" {
  set_time_limit(120s)
  tab = open_large()
  (size, said, left) =
    each(("8 × 8", "", "3=1"), ("7 × 7", "Added a sign on First Street.", "1=0 2=1"))
  tab.press_in("Add a clue", "enter")
  expect tab.is_visible("Looking for a clue…")
  tab.press_in(size, "enter")
  wait(10s)
  expect remark(tab) == said and signs(tab) == left
}
