// A tab that's open loses nothing to a damaged save, whatever happens next.
import test_tabs { BrowserTab, css, open_tab, role }
import ./test_helpers/making { picture }
import ./test_helpers/playing { cell, click_cells, drawing, open_level }
import ./test_helpers/saves { cut_save, draft_key, progress_key }

with test_tabs

const lesson = "Lesson 2: The long way round"
const draft_page = "Make your own"

fn go_to(tab: BrowserTab, name: Str) {
  tab.press_in("Puzzles", "enter")
  tab.press_in(name, "enter")
}

// It has solved Lesson 1, marked Lesson 2 and drawn a draft, and ends on the page that's named.
fn open_with_work(last_page: Str) -> BrowserTab {
  tab = open_level("lesson-1")
  click_cells(tab, "A2 A3 B3 C3")
  for name in [if last_page == lesson { draft_page } else { lesson }, last_page] {
    go_to(tab, name)
    tab.press_in(cell("A1"), "a")
  }

  tab
}

fn expect_work(tab: BrowserTab) {
  expect tab.count(role(:alert)) == 0
  go_to(tab, draft_page)
  expect picture(tab) == "A..../...../...../...../S...." and tab.count(role(:alert)) == 0
  go_to(tab, lesson)
  expect drawing(tab) == "A.p#/.#.p/.#+#/..S#"
  tab.press_in("Puzzles", "enter")
  expect tab.texts(css("a.solved")) == ["1"]
  tab.press("escape")
}

type Sequel = second_plays | second_makes | reload | close

test "no tab loses work, or says so, if one was open when the saves were damaged" {
  set_time_limit(120s)
  tab = open_with_work(each(lesson, draft_page))
  is_heard = each(true, false)
  for key in [progress_key, draft_key] { cut_save(tab, key, is_heard: is_heard) }

  sequel = each(Sequel.all)
  if sequel == :reload { tab.reload() }
  if sequel == :close { tab.close() }
  second = open_tab(if sequel == :second_makes { "/?make" } else { "/?play=lesson-3" })
  if sequel is :second_plays | :second_makes { expect tab.is_enabled("Undo") }
  expect_work(second)
  if sequel == :close { return }

  expect_work(tab)
  tab.reload()
  expect_work(tab)
}

test "any damage is mended, however often and however many tabs are open" {
  (tab, other) = (open_with_work(lesson), open_tab("/?make"))
  for damage in ["", "nonsense", "nonsense", "[]", `{"side": 4, "marks": {"lesson-1": ["tent"]}}`] {
    for key in [progress_key, draft_key] {
      whole = tab.stored(:unsent, key)
      tab.store(:unsent, key, damage)
      expect tab.stored(:unsent, key) == whole
    }
  }

  for open in [tab, other] { expect_work(open) }
}

test "a tab that slept through a fresh start keeps its work, and takes the moves made since" {
  tab = open_with_work(lesson)
  marks = `"marks": {"lesson-3": [` + `"undecided", `.repeat(15) + `"awning"]}`
  tab.store(:unsent, progress_key, "\{{marks}}", is_heard: each(true, false))
  for key in ["a", "backspace"] { tab.press_in(cell("B1"), key) }
  tab.reload()
  expect_work(tab)
  tab.visit("/?play=lesson-3")
  expect tab.is_visible("D4: awning")
}

test "a press that marks nothing isn't a move that could replace a sleeping tab's marks" {
  tab = open_level("lesson-2")
  before = tab.stored(:unsent, progress_key)
  click_cells(tab, "C1 D1")
  expect tab.stored(:unsent, progress_key) == before
}
