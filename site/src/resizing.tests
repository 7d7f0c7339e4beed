import test_tabs { open_tab }
import ./test_helpers/drafts { fair_link, fair_picture, fair_signs, fair_words }
import ./test_helpers/making { draw, fairness_of, link, numbers, open_draft, picture, rings, signs }
import ./test_helpers/playing { click_cells, open_level }

with test_tabs

test "a larger size adds open streets, and is judged afresh" {
  tab = open_draft(fair_picture, fair_signs)
  expect fairness_of(tab) == fair_words and link(tab) == fair_link
  tab.click("5 × 5")
  expect picture(tab) == "...../.AAP./PP.A./##.A./SA..." and numbers(tab) == "2 4 3"
  expect signs(tab) == "5=1 B=2 C=1"
  expect fairness_of(tab) == "19 cells can't be worked out." and link(tab) is none
  tab.click("Add a clue")
  expect signs(tab) == "1=0 5=1 B=2 C=1"
  tab.click("Add a clue")
  expect signs(tab) == "1=0 5=1 B=2 C=1 E=0" and fairness_of(tab) == fair_words
}

test "going larger and back gives the same draft and link, even after a reload" {
  set_time_limit(120s)
  tab = open_draft(fair_picture, fair_signs)
  tab.click("8 × 8")
  expect link(tab) is none
  expect picture(tab) == "......../".repeat(4) + ".AAP..../PP.A..../##.A..../SA......"
  expect signs(tab) == "8=1 B=2 C=1" and fairness_of(tab) == "58 cells can't be worked out."
  tab.reload()
  tab.click("4 × 4")
  expect picture(tab) == fair_picture and signs(tab) == "4=1 B=2 C=1" and link(tab) == fair_link
}

test "what a smaller size takes off comes back by Undo, and not by going larger" {
  set_time_limit(120s)
  tab = open_level("drizzle-1")
  click_cells(tab, "A1 B1 C1 D2 A3 B3 C3 C4 E5")
  tab.click("Remix")
  remix_link = link(tab)
  tab.click("4 × 4")
  expect picture(tab) == ".#PA/AAA./PPA./#P.S" and numbers(tab) == "1 1 1 1"
  expect signs(tab) == "C=2 D=1" and rings(tab) == "A1 D1 D2"
  tab.click("5 × 5")
  expect picture(tab) == "...../.#PA./AAA../PPA../#P.S." and signs(tab) == "C=2 D=1"

  for _ in 0..2 { tab.click("Undo") }
  expect picture(tab) == "AAA.P/.#PA./AAA.P/PPA.#/#P.SA" and signs(tab) == "1=3 C=3 D=1 E=1"
  expect link(tab) == remix_link and remix_link is not none
  tab.click("Redo")
  expect picture(tab) == ".#PA/AAA./PPA./#P.S" and signs(tab) == "C=2 D=1"
}

test "a new street can let out someone who was walled in" {
  tab = open_tab("/?make")
  draw(tab, "P#../.#../#A../S...")
  expect fairness_of(tab) == "Ada at A1 can't reach the station."
  tab.click("5 × 5")
  expect tab.is_visible("A2: Ada, number 7") and numbers(tab) == "7"
}

test "a smaller size can wall someone in, and a row's sign stays with it" {
  tab = open_draft("AAA../P#A../##A../..A../SAA..", "1 2 C")
  expect tab.is_visible("A2: Ada, number 0")
  tab.click("4 × 4")
  expect picture(tab) == "P#A./##A./..A./SAA." and signs(tab) == "1=1 C=4"
  expect fairness_of(tab) == "Ada at A1 can't reach the station." and numbers(tab) == "?"
}

test "a smaller size can take everyone off, and choosing it again does nothing" {
  before = "...P./...../.A.../...../S...P"
  tab = open_draft(before, "1 3 E")
  for _ in 0..2 {
    tab.click("4 × 4")
    expect picture(tab) == "..../.A../..../S..." and signs(tab) == "2=1"
    expect fairness_of(tab) == "Add a person."
  }

  tab.click("Undo")
  expect picture(tab) == before and signs(tab) == "1=0 3=1 E=0"
}

test "a new draft is blank at any size, and Start over keeps the size" {
  blank = "......../".repeat(7) + "S......."
  tab = open_tab("/?make")
  tab.click("8 × 8")
  expect picture(tab) == blank and tab.is_disabled("Start over")
  click_cells(tab, "B8")
  expect tab.is_visible("B8: awning")
  tab.click("Start over")
  expect picture(tab) == blank and tab.attribute("8 × 8", "aria-pressed") == "true"
}

test "a station that's cut off moves in and is saved, and one Undo puts it back" {
  before = "....S/P.AA./...../...../....."
  tab = open_draft(before, "2")
  tab.click("4 × 4")
  expect picture(tab) == "P.AA/...S/..../...." and numbers(tab) == "1" and signs(tab) == "1=2"
  expect picture(open_tab("/?make")) == "P.AA/...S/..../...."
  tab.click("Undo")
  expect picture(tab) == before and signs(tab) == "2=2"
}
