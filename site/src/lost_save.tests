// With no tab open, a save that can't be read isn't salvaged, but the next visit is told.
import test_tabs { BrowserTab, css, open_tab, role, wait }
import ./test_helpers/making { picture }
import ./test_helpers/playing { click_cells, drawing, go_to, open_level, ticks, wait_for_map }
import ./test_helpers/saves { draft_key, progress_key }

with test_tabs

const progress_notice = "Your saved progress couldn't be read, so every puzzle starts afresh."
const draft_notice = "The draft that you had saved couldn't be read."
const blank = "...../...../...../...../S...."
const readable = `{"solved": ["lesson-2"]}`

fn is_told(tab: BrowserTab) -> Bool { tab.texts(role(:alert)).has(progress_notice) }

// `earlier` is what an earlier build saved. The planter has seen no save, so it can't mend one.
fn open_with(address: Str, save: Str?, earlier: Str? = none) -> BrowserTab {
  planter = open_tab("/?make")
  planter.store(:local, progress_key, earlier)
  planter.store(:unsent, progress_key, save)
  planter.close()
  open_tab(address)
}

test "a lost save's notice stays through a move, which is saved, and goes at a reload" {
  set_time_limit(120s)
  tab = open_with("/?play=lesson-1", "nonsense")
  expect is_told(tab) and drawing(tab) == "p#p./.##./..../##S#"
  before = tab.bounding_box(css(".cells"))
  click_cells(tab, "A2")
  wait(1m)
  expect is_told(tab) and tab.bounding_box(css(".cells")) == before
  tab.reload()
  expect not is_told(tab) and drawing(tab) == "p#p./A##./..../##S#"
}

test "a lost save's notice goes at a change of level, and Back doesn't bring it back" {
  tab = open_with(each("/", "/?play=drizzle-1", "/?play=hail-3"), "nonsense")
  if each(true, false) { wait_for_map(tab) }
  expect is_told(tab)
  tab.click("Puzzles")
  tab.click("Lesson 2: The long way round")
  expect not is_told(tab)
  tab.back()
  wait_for_map(tab)
  expect not is_told(tab)
}

// An earlier build's save only counts while there's no later one.
test "the player is told just when the save that counts can't be read, and then has no ticks" {
  saves: List<Text?> = [
    none,
    readable,
    "nonsense",
    "",
    `{"solved": ["lesson-2"], "marks": {"lesson-1": ["tent"]}}`,
  ]
  (earlier, later) = (saves[each(0..saves.size)], saves[each(0..saves.size)])
  counted = if later is none { earlier } else { later }
  kept: List<Text> = if counted == readable { ["2"] } else { [] }

  tab = open_with("/", later, earlier: earlier)
  expect is_told(tab) == (counted is not none and counted != readable)
  expect ticks(tab) == kept
  tab.reload()
  expect not is_told(tab) and ticks(tab) == kept
}

test "only the visit that finds the save is told, and another tab's moves don't end its notice" {
  (first, second) = (open_with("/", "nonsense"), open_level("lesson-1"))
  click_cells(first, "A2")
  click_cells(second, "A3")
  expect is_told(first) and not is_told(second)
  for tab in [first, second] { expect drawing(tab) == "p#p./A##./A.../##S#" }
}

test "a visit to the draft is told of lost marks, until a reload or a puzzle" {
  tab = open_with("/?make", "nonsense", earlier: readable)
  click_cells(tab, "A1")
  expect is_told(tab)
  if each(true, false) {
    tab.reload()
  } else {
    tab.click("Puzzles")
    tab.click("Lesson 1: Not a drop")
  }

  expect not is_told(tab) and ticks(tab).is_empty()
}

test "a draft that can't be read starts afresh, says so once, and costs no marks" {
  planter = open_level("lesson-1")
  click_cells(planter, "A2")
  planter.store(:unsent, draft_key, each("nonsense", `{"side": 4, "plots": [], "signs": []}`))
  planter.close()

  tab = open_level("lesson-1")
  expect tab.count(role(:alert)) == 0 and drawing(tab) == "p#p./A##./..../##S#"
  tab.click("Puzzles")
  tab.click("Make your own")
  expect tab.texts(role(:alert)) == [draft_notice] and picture(tab) == blank
  if each(true, false) {
    tab.reload()
  } else {
    tab.back()
    tab.forward()
  }

  expect tab.count(role(:alert)) == 0 and picture(tab) == blank
}

// The saves under these keys are nonsense, and there are no others.
fn open_damaged(address: Str, keys: [Str]) -> BrowserTab {
  planter = open_tab("/?make")
  for key in keys { planter.store(:unsent, key, "nonsense") }
  planter.close()
  open_tab(address)
}

test "two lost saves get a notice each, once, and their text is kept" {
  tab = open_damaged("/?make", [progress_key, draft_key])
  expect picture(tab) == blank and tab.texts(role(:alert)) == [progress_notice, draft_notice]
  go_to(tab, "Lesson 1: Not a drop")
  expect tab.count(role(:alert)) == 0
  go_to(tab, "Make your own")
  expect tab.count(role(:alert)) == 0
  tab.reload()
  expect tab.count(role(:alert)) == 0
  for key in [progress_key, draft_key] { expect tab.stored(:unsent, "{key}.unread") == "nonsense" }
}

test "a lost draft's notice waits for a visit to the draft, through moves and reloads" {
  tab = open_damaged("/?play=lesson-1", [draft_key])
  click_cells(tab, "A2")
  tab.reload()
  expect tab.count(role(:alert)) == 0 and tab.is_visible("A2: awning")
  tab.visit("/?make")
  expect tab.texts(role(:alert)) == [draft_notice]
  tab.reload()
  expect tab.count(role(:alert)) == 0
}
