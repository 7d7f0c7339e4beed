// Things that can happen between a press on the map and its release.
import test_tabs { BrowserTab, css, open_tab }
import ./test_helpers/making { picture }
import ./test_helpers/playing { cell, click_cells, drawing, open_level }

with test_tabs

test "a drag that's left by Back isn't still under way after Forward" {
  tab = open_level("drizzle-1")
  tab.click("Puzzles")
  tab.click("Lesson 1: Not a drop")
  tab.hover(cell("A3"))
  tab.pointer_down()
  tab.back()
  expect tab.is_visible("The clouds are gathering…")
  tab.forward()
  tab.pointer_up()
  tab.click("Give me a nudge")
  expect tab.count(css(".nudge")) == 1
  expect drawing(tab) == "p#p./.##./..../##S#"
}

test "a draft's drag that's left by Back paints nothing" {
  tab = open_tab("/")
  tab.click("Puzzles")
  tab.click("Make your own")
  tab.hover(cell("A1"))
  tab.pointer_down()
  tab.back()
  tab.forward()
  tab.pointer_up()
  tab.hover(cell("C1"))
  expect picture(tab) == "...../...../...../...../S...."
}

type Interruption = back_and_forward | dialog | other_tab | undo | hidden

fn interrupt(tab: BrowserTab, other_tab: BrowserTab, interruption: Interruption) {
  match interruption {
    :back_and_forward => {
      tab.back()
      tab.forward()
    }
    :dialog => tab.press_in("How to play", "enter")
    :other_tab => other_tab.press_in(cell("A2"), "o")
    :undo => tab.press("ctrl+z")
    :hidden => {
      tab.hide()
      tab.show()
    }
  }
}

test "whatever interrupts a drag, it's over once the pointer is up" {
  set_time_limit(120s)
  (interruption, is_touch) = (each(Interruption.all), each(false, true))
  (tab, other_tab) = (open_level("drizzle-1"), open_level("lesson-1"))
  tab.click("Puzzles")
  tab.click("Lesson 1: Not a drop")
  tab.hover(cell("A3"))
  if is_touch { tab.finger_down(cell("A3"), 20.0, 20.0) } else { tab.pointer_down() }
  interrupt(tab, other_tab, interruption)
  if is_touch { tab.finger_up() } else { tab.pointer_up() }
  tab.press("escape")

  // Hovering paints nothing, and what shows has been saved.
  tab.hover(cell("D2"))
  expect tab.is_visible("D2: undecided") and drawing(tab) == drawing(other_tab)

  // The game goes on, for any pointer.
  tab.press("n")
  expect tab.count(css(".nudge")) == 1
  tab.tap(cell("D1"))
  click_cells(tab, "D2")
  expect tab.is_visible("D1: awning") and tab.is_visible("D2: awning")
}
