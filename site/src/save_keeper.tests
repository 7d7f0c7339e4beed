// A tab that's open loses nothing to a damaged save, whatever happens next. lost_save.tests has the
// damage that no tab was open to mend.
import test_tabs { BrowserTab, css, open_tab, role, wait }
import ./test_helpers/drafts { fair_link, fair_picture, fair_signs }
import ./test_helpers/making { link, open_draft, picture }
import ./test_helpers/playing { cell, click_cells, drawing, go_to, open_level, ticks }
import ./test_helpers/saves { cut_save, draft_key, progress_key }

with test_tabs

const lesson = "Lesson 2: The long way round"
const draft_page = "Make your own"

// It has solved Lesson 1, marked Lesson 2 and drawn a draft, and ends on the page that's named.
fn open_with_work(last_page: Str) -> BrowserTab {
  tab = open_level("lesson-1")
  click_cells(tab, "A2 A3 B3 C3")
  for name in [if last_page == lesson { draft_page } else { lesson }, last_page] {
    go_to(tab, name)
    tab.press_in(cell("A1"), "a")
  }

  tab
}

fn expect_work(tab: BrowserTab) {
  expect tab.count(role(:alert)) == 0
  go_to(tab, draft_page)
  expect picture(tab) == "A..../...../...../...../S...." and tab.count(role(:alert)) == 0
  go_to(tab, lesson)
  expect drawing(tab) == "A.p#/.#.p/.#+#/..S#"
  tab.press_in("Puzzles", "enter")
  expect tab.texts(css("a.solved")) == ["1"]
  tab.press("escape")
}

type Sequel = second_plays | second_makes | reload | close

test "no tab loses work, or says so, if one was open when the saves were damaged" {
  set_time_limit(120s)
  tab = open_with_work(each(lesson, draft_page))
  is_heard = each(true, false)
  for key in [progress_key, draft_key] { cut_save(tab, key, is_heard: is_heard) }

  sequel = each(Sequel.all)
  if sequel == :reload { tab.reload() }
  if sequel == :close { tab.close() }
  second = open_tab(if sequel == :second_makes { "/?make" } else { "/?play=lesson-3" })
  if sequel is :second_plays | :second_makes { expect tab.is_enabled("Undo") }
  expect_work(second)
  if sequel == :close { return }

  expect_work(tab)
  tab.reload()
  expect_work(tab)
}

test "an open tab puts a damaged save back as it was, and keeps the damaged text" {
  tab = open_level("lesson-1")
  click_cells(tab, "A2")
  whole = tab.stored(:unsent, progress_key)
  tab.store(:unsent, progress_key, "nonsense")
  expect tab.is_visible("A2: awning") and tab.count(role(:alert)) == 0
  expect tab.stored(:unsent, progress_key) == whole
  expect tab.stored(:unsent, "{progress_key}.unread") == "nonsense"
}

test "any damage is mended, however often and however many tabs are open" {
  (tab, other) = (open_with_work(lesson), open_tab("/?make"))
  for damage in ["", "nonsense", "nonsense", "[]", `{"side": 4, "marks": {"lesson-1": ["tent"]}}`] {
    for key in [progress_key, draft_key] {
      whole = tab.stored(:unsent, key)
      tab.store(:unsent, key, damage)
      expect tab.stored(:unsent, key) == whole
    }
  }

  for open in [tab, other] { expect_work(open) }
}

test "a tab that slept through a fresh start keeps its work, and takes the moves made since" {
  tab = open_with_work(lesson)
  marks = `"marks": {"lesson-3": [` + `"undecided", `.repeat(15) + `"awning"]}`
  tab.store(:unsent, progress_key, "\{{marks}}", is_heard: each(true, false))
  for key in ["a", "backspace"] { tab.press_in(cell("B1"), key) }
  tab.reload()
  expect_work(tab)
  tab.visit("/?play=lesson-3")
  expect tab.is_visible("D4: awning")
}

test "a press that marks nothing isn't a move that could replace a sleeping tab's marks" {
  tab = open_level("lesson-2")
  before = tab.stored(:unsent, progress_key)
  click_cells(tab, "C1 D1")
  expect tab.stored(:unsent, progress_key) == before
}

test "a tab that's open when its marks are damaged loses nothing, and so says nothing" {
  tab = open_level("lesson-1")
  click_cells(tab, "A2")
  tab.store(:unsent, progress_key, "nonsense", is_heard: each(true, false))
  click_cells(tab, "A3")
  expect tab.count(role(:alert)) == 0
  tab.reload()
  expect tab.count(role(:alert)) == 0 and drawing(tab) == "p#p./A##./A.../##S#"
}

test "a tab that's open when its draft is damaged loses nothing, and so says nothing" {
  tab = open_tab("/?make")
  click_cells(tab, "A1")
  tab.store(:unsent, draft_key, "nonsense", is_heard: each(true, false))
  click_cells(tab, "B1")
  expect tab.count(role(:alert)) == 0
  tab.reload()
  expect tab.count(role(:alert)) == 0 and picture(tab) == "AA.../...../...../...../S...."
}

test "a second tab takes nothing from one that was open when its marks were damaged" {
  first = open_level("lesson-1")
  click_cells(first, "A2 A3 B3 C3")
  first.click("Next puzzle")
  wait(1s)
  click_cells(first, "A1 A2")
  cut_save(first, progress_key)
  second = open_level("lesson-3")
  expect second.count(role(:alert)) == 0 and first.is_enabled("Undo")
  for _ in 0..2 {
    expect drawing(first) == "A.p#/A#.p/.#+#/..S#"
      and ticks(first) == ["1"]
      and first.count(role(:alert)) == 0
    first.reload()
  }

  second.visit("/?play=lesson-2")
  second.click("Start over")
  expect drawing(first) == "..p#/.#.p/.#+#/..S#"
}

test "a second tab takes nothing from one that was open when its draft was damaged" {
  first = open_draft(fair_picture, fair_signs)
  cut_save(first, draft_key)
  second = open_tab("/?make")
  for _ in 0..2 {
    for tab in [first, second] {
      expect picture(tab) == fair_picture and tab.count(role(:alert)) == 0
      expect link(tab) == fair_link
    }

    first.reload()
  }

  second.click("Start over")
  expect picture(first) == "..../..../..../S..."
}

test "a reload passes over a damaged save, or marks that don't fit the map" {
  tab = open_level("hail-3")
  tab.store(:unsent, progress_key, each("nonsense", `{"marks": {"lesson-1": ["awning"]}}`))
  tab.reload()
  expect drawing(tab) == "p#p./.##./..../##S#"
}
