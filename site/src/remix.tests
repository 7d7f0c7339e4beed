import json
import test_tabs { BrowserTab, css, role, wait }
import ./draft { Draft, Plot }
import ./fairness { judge }
import ./generator { Weather }
import ./levels { Level, lessons }
import ./test_helpers/drafts { draft_from, fair_link, fair_picture, fair_signs, fair_words }
import ./test_helpers/making {
  click_signs, fairness_of, link, numbers, open_draft, picture, rings, signs,
}
import ./test_helpers/playing { click_cells, open_level, wait_for_map }
import ./test_helpers/puzzles { first_puzzle }
import ./test_helpers/saves { draft_key, progress_key }

fn solve_fair_link() -> BrowserTab {
  tab = open_level(fair_link)
  click_cells(tab, "B1 C1 D2 D3 B4")
  tab
}

// This waits until another press wouldn't make a double click.
fn remix_asks(tab: BrowserTab) -> Bool {
  tab.click("Remix")
  wait(1s)
  tab.count(role(:dialog, "Replace your draft?")) == 1
}

test "every lesson, and a district in each weather, makes a fair draft with the same clues" {
  lesson_puzzles = List.filled_by(lessons.size, at => Level.lesson(at + 1).puzzle())
  for puzzle in lesson_puzzles + Weather.all.map(weather => first_puzzle(weather)) {
    draft = Draft.of(puzzle.district, puzzle.answer) else panic("it can't be drawn")
    expect judge(draft) == :fair and draft.awnings() == puzzle.answer
    expect draft.district().lots == puzzle.district.lots
    expect Set.of(draft.district().signs) == Set.of(puzzle.district.signs)
  }
}

test "Drizzle 1 is remixed, stripped of its signs and made fair again" with test_tabs {
  set_time_limit(120s)
  tab = open_level("drizzle-1")
  expect not tab.is_visible("Remix")
  click_cells(tab, "A1 B1 C1 D2 A3 B3 C3 C4 E5")
  saved = tab.stored(:unsent, progress_key)
  tab.click("Remix")
  expect tab.address() == "/?make" and picture(tab) == "AAA.P/.#PA./AAA.P/PPA.#/#P.SA"
  expect signs(tab) == "1=3 C=3 D=1 E=1" and fairness_of(tab) == fair_words

  first_link = link(tab)
  click_signs(tab, "1 C D E E D C 1")
  expect link(tab) == first_link and first_link is not none
  click_signs(tab, "1 C D E")
  expect rings(tab) == "A1 B1 C1 D1 A2 D2 E2 E5"
  for (added, said) in [
    ("C=3", "6 cells can't be worked out."),
    ("1=3 C=3", "3 cells can't be worked out."),
    ("1=3 C=3 D=1", "1 cell can't be worked out."),
    ("1=3 5=1 C=3 D=1", fair_words),
  ] {
    tab.click("Add a clue")
    expect signs(tab) == added and fairness_of(tab) == said
  }

  tab.back()
  wait_for_map(tab)
  expect tab.texts(css(".standing")) == ["Solved"]
  expect tab.stored(:unsent, progress_key) == saved
}

test "Drizzle 859, which has just one person, is solved and remixed" with test_tabs {
  set_time_limit(120s)
  tab = open_level("drizzle-859")
  expect numbers(tab) == "4" and tab.is_visible("A4: Ada, number 4, possible")
  expect tab.count(css(".seat")) == 1
  click_cells(tab, "B1 C1 E1 A2 B2 E2 B3 E3 A5 B5")
  expect tab.texts(css(".tally")) == ["1 person took 5 steps, 4 of them in the rain."]
  expect not remix_asks(tab)
  expect picture(tab) == "#AA#A/AA..A/.A..A/P..../AA#.S" and fairness_of(tab) == fair_words
  expect link(tab) == "home-xppxp-ppppp-ppppp-4pppp-ppxps-x3xx2-x41x3"
}

test "Undo brings back the draft that a remix replaced, even one from another visit"
    with test_tabs {
  set_time_limit(120s)
  tab = open_draft(fair_picture, fair_signs)
  first_link = link(tab)
  tab.click("Puzzles")
  tab.click("Lesson 5: Follow the leader")
  if each(false, true) { tab.reload() }
  click_cells(tab, "B1 C1 D1 E2 E3 B4 E4 D5")
  expect remix_asks(tab)
  tab.click("Replace it")
  expect fairness_of(tab) == fair_words and picture(tab).starts_with("PAAAP/")

  tab.click("Undo")
  for _ in 0..2 {
    expect picture(tab) == fair_picture and signs(tab) == "4=1 B=2 C=1"
    expect link(tab) == first_link and first_link is not none
    tab.reload()
  }
}

test "a homemade district is remixed into the draft that it came from" with test_tabs {
  tab = solve_fair_link()
  expect not remix_asks(tab)
  expect picture(tab) == fair_picture
  expect link(tab) == fair_link
}

test "Remix asks before it replaces a drawing, and Keep it or Escape changes nothing"
    with test_tabs {
  set_time_limit(120s)
  tab = open_draft(fair_picture, fair_signs)
  tab.visit("/?play=drizzle-1")
  wait_for_map(tab)
  click_cells(tab, "A1 B1 C1 D2 A3 B3 C3 C4 E5")
  expect remix_asks(tab)
  if each(true, false) { tab.click("Keep it") } else { tab.press("escape") }
  expect tab.texts(css("h2")) == ["Drizzle 1"] and tab.texts(css(".standing")) == ["Solved"]
  expect tab.is_focused("Remix")

  tab.visit("/?make")
  expect picture(tab) == fair_picture and link(tab) == fair_link
  tab.visit("/?play=drizzle-1")
  wait_for_map(tab)
  expect remix_asks(tab)
  tab.click("Replace it")
  expect picture(tab) == "AAA.P/.#PA./AAA.P/PPA.#/#P.SA"
  tab.click("Undo")
  expect picture(tab) == fair_picture and link(tab) == fair_link
}

test "Remix doesn't ask about the draft that's just been played" with test_tabs {
  tab = open_draft(fair_picture, fair_signs)
  tab.click("Play it")
  click_cells(tab, "B1 C1 D2 D3 B4")
  expect not remix_asks(tab) and link(tab) == fair_link
}

// The drafts that could be lost differ as little as they can from those that couldn't.
test "Remix replaces a draft unasked just when there's nothing to lose" with test_tabs {
  remixed = draft_from(fair_picture, signs: fair_signs)
  var draft = each(Draft(4), Draft(8), copy remixed)
  touch = each("none", "sign", "size", "awning", "building", "person", "station")
  match touch {
    "none" => {}
    "sign" => draft.toggle_sign(0)
    "size" => draft = draft.resized(5)
    else => expect draft.paint(0, Plot.from_name(touch) else panic("no such plot"))
  }

  // It's drawn in another tab, which this one may not have heard from yet.
  tab = solve_fair_link()
  tab.store(:unsent, draft_key, json.encode(draft), is_heard: each(true, false))
  is_at_stake = draft != Draft(draft.side) and draft != remixed
  expect remix_asks(tab) == is_at_stake
  expect tab.stored(:unsent, draft_key) == json.encode(if is_at_stake { draft } else { remixed })
  if is_at_stake { tab.click("Replace it") }
  expect link(tab) == fair_link
  tab.press("ctrl+z")
  expect tab.stored(:unsent, draft_key) == json.encode(draft)
}

type Dismissal = keep | escape | enter | close | click_outside | back | start_over_elsewhere

test "whatever else ends Remix's question, the draft is kept" with test_tabs {
  tab = open_level("lesson-1")
  click_cells(tab, "A2 A3 B3 C3")
  for name in ["Puzzles", "Make your own", "First Street: no sign"] { tab.click(name) }
  before = tab.stored(:unsent, draft_key)
  for name in ["Puzzles", "Lesson 1: Not a drop, solved"] { tab.click(name) }
  expect remix_asks(tab)
  match each(Dismissal.all) {
    :keep => tab.click("Keep it")
    :escape => tab.press("escape")
    :enter => tab.press("enter")
    :close => tab.click("Close")
    :click_outside => {
      tab.point_at(role(:dialog), -20.0, -20.0)
      tab.pointer_down()
      tab.pointer_up()
    }
    :back => tab.back()
    :start_over_elsewhere => open_level("lesson-1").click("Start over")
  }

  expect tab.count(role(:dialog)) == 0 and tab.stored(:unsent, draft_key) == before
}

test "Remix asks about a drawing that the browser couldn't save" with test_tabs {
  tab = solve_fair_link()
  for name in ["Puzzles", "Make your own", "4 × 4"] { tab.click(name) }
  tab.set_storage_full(true)
  click_cells(tab, "A1")
  tab.back()
  expect remix_asks(tab)
  tab.click("Keep it")
  tab.forward()
  expect picture(tab) == "A.../..../..../S..."
}
