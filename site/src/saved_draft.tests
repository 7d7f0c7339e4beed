import test_tabs { open_tab, role }
import ./test_helpers/making { open_draft, picture, signs }
import ./test_helpers/playing { cell, click_cells, drawing, open_level }

with test_tabs

test "a draft is kept through a reload, with its signs" {
  tab = open_draft(".AAP/P..A/##.A/SA..", "4 B")
  tab.reload()
  expect picture(tab) == ".AAP/P..A/##.A/SA.." and signs(tab) == "4=1 B=2"
  expect tab.count(role(:alert)) == 0
}

test "every kind of change reaches another tab, and a drag only once it's let go" {
  set_time_limit(120s)
  (tab, watcher) = (open_tab("/?make"), open_tab("/?make"))
  tab.press_in(cell("A1"), "b")
  for button in ["Undo", "Redo", "Start over", "6 × 6", "First Street: no sign"] {
    before = (picture(watcher), signs(watcher))
    tab.click(button)
    after = (picture(watcher), signs(watcher))
    expect after != before and after == (picture(tab), signs(tab))
  }

  tab.hover(cell("A1"))
  tab.pointer_down()
  expect tab.is_visible("A1: awning") and watcher.is_visible("A1: open")
  tab.pointer_up()
  expect watcher.is_visible("A1: awning")
}

test "tabs that make and play at once keep each other's work, whatever is undone" {
  set_time_limit(120s)
  (first, second, player) = (open_tab("/?make"), open_tab("/?make"), open_level("lesson-1"))
  click_cells(first, "A1")
  click_cells(player, "A2")
  expect first.is_enabled("Undo")
  click_cells(second, "B1")
  expect first.is_disabled("Undo") and player.is_enabled("Undo")
  click_cells(first, "C1")
  player.click("Puzzles")
  player.click("Make your own")
  for tab in [first, second, player] { expect picture(tab) == "AAA../...../...../...../S...." }
  expect drawing(open_level("lesson-1")) == "p#p./A##./..../##S#"
}

test "painting goes on when the browser can't save" {
  tab = open_tab("/?make")
  click_cells(tab, "A1")
  tab.set_storage_full(true)
  click_cells(tab, "B1 C1")
  tab.click("Undo")
  expect picture(tab) == "AA.../...../...../...../S...."
}
