import test_tabs { open_tab, role }
import ./test_helpers/drafts { fair_link, fair_picture, fair_signs }
import ./test_helpers/making { link, open_draft, picture, signs }
import ./test_helpers/playing { cell, click_cells, drawing, open_level }
import ./test_helpers/saves { cut_save, draft_key }

with test_tabs

const blank = "...../...../...../...../S...."
const notice = "The draft that you had saved couldn't be read."

test "a draft is kept through a reload, with its signs" {
  tab = open_draft(".AAP/P..A/##.A/SA..", "4 B")
  tab.reload()
  expect picture(tab) == ".AAP/P..A/##.A/SA.." and signs(tab) == "4=1 B=2"
  expect tab.count(role(:alert)) == 0
}

test "every kind of change reaches another tab, and a drag only once it's let go" {
  set_time_limit(120s)
  (tab, watcher) = (open_tab("/?make"), open_tab("/?make"))
  tab.press_in(cell("A1"), "b")
  for button in ["Undo", "Redo", "Start over", "6 × 6", "First Street: no sign"] {
    before = (picture(watcher), signs(watcher))
    tab.click(button)
    after = (picture(watcher), signs(watcher))
    expect after != before and after == (picture(tab), signs(tab))
  }

  tab.hover(cell("A1"))
  tab.pointer_down()
  expect tab.is_visible("A1: awning") and watcher.is_visible("A1: open")
  tab.pointer_up()
  expect watcher.is_visible("A1: awning")
}

test "tabs that make and play at once keep each other's work, whatever is undone" {
  set_time_limit(120s)
  (first, second, player) = (open_tab("/?make"), open_tab("/?make"), open_level("lesson-1"))
  click_cells(first, "A1")
  click_cells(player, "A2")
  expect first.is_enabled("Undo")
  click_cells(second, "B1")
  expect first.is_disabled("Undo") and player.is_enabled("Undo")
  click_cells(first, "C1")
  player.click("Puzzles")
  player.click("Make your own")
  for tab in [first, second, player] { expect picture(tab) == "AAA../...../...../...../S...." }
  expect drawing(open_level("lesson-1")) == "p#p./A##./..../##S#"
}

test "a draft that can't be read starts afresh, says so once, and costs no marks" {
  planter = open_level("lesson-1")
  click_cells(planter, "A2")
  planter.store(:unsent, draft_key, each("nonsense", `{"side": 4, "plots": [], "signs": []}`))
  planter.close()

  tab = open_level("lesson-1")
  expect tab.count(role(:alert)) == 0 and drawing(tab) == "p#p./A##./..../##S#"
  tab.click("Puzzles")
  tab.click("Make your own")
  expect tab.texts(role(:alert)) == [notice] and picture(tab) == blank
  if each(true, false) {
    tab.reload()
  } else {
    tab.back()
    tab.forward()
  }

  expect tab.count(role(:alert)) == 0 and picture(tab) == blank
}

test "a tab that's open when its draft is damaged loses nothing, and so says nothing" {
  tab = open_tab("/?make")
  click_cells(tab, "A1")
  tab.store(:unsent, draft_key, "nonsense", is_heard: each(true, false))
  click_cells(tab, "B1")
  expect tab.count(role(:alert)) == 0
  tab.reload()
  expect tab.count(role(:alert)) == 0 and picture(tab) == "AA.../...../...../...../S...."
}

test "a second tab takes nothing from one that was open when its draft was damaged" {
  first = open_draft(fair_picture, fair_signs)
  cut_save(first, draft_key)
  second = open_tab("/?make")
  for _ in 0..2 {
    for tab in [first, second] {
      expect picture(tab) == fair_picture and tab.count(role(:alert)) == 0
      expect link(tab) == fair_link
    }

    first.reload()
  }

  second.click("Start over")
  expect picture(first) == "..../..../..../S..."
}

test "painting goes on when the browser can't save" {
  tab = open_tab("/?make")
  click_cells(tab, "A1")
  tab.set_storage_full(true)
  click_cells(tab, "B1 C1")
  tab.click("Undo")
  expect picture(tab) == "AA.../...../...../...../S...."
}
