import test_tabs { css, open_blank_tab, open_tab, role }
import ./test_helpers/playing { cell, click_cells, drawing, open_level }
import ./test_helpers/saves { progress_key }

with test_tabs

test "each level keeps its own marks through a change of level, Back and a reload" {
  tab = open_level("lesson-1")
  click_cells(tab, "A2")
  tab.click("Puzzles")
  tab.click("Lesson 2: The long way round")
  expect drawing(tab) == "..p#/.#.p/.#+#/..S#"
  expect tab.is_disabled("Undo") and tab.count(role(:dialog)) == 0
  click_cells(tab, "B1")
  tab.back()
  expect drawing(tab) == "p#p./A##./..../##S#"
  tab.forward()
  tab.reload()
  expect drawing(tab) == ".Ap#/.#.p/.#+#/..S#"
  expect open_tab("/").texts(css("h2")) == ["Lesson 2: The long way round"]
}

test "a solved level stays ticked after it's started over" {
  tab = open_level("lesson-1")
  click_cells(tab, "A2 A3 B3 C3")
  tab.click("Start over")
  tab.click("Puzzles")
  expect tab.texts(css("a.solved")) == ["1"] and tab.is_visible("Lesson 1: Not a drop, solved")
}

test "solving the last puzzle that's listed brings ten more" {
  tab = open_level("lesson-1")
  tab.store(:unsent, progress_key, `{"solved": ["shower-10"]}`)
  tab.click("Puzzles")
  expect tab.count(css("a[aria-label^=Shower]")) == 20
    and tab.count(css("a[aria-label^=Drizzle]")) == 10
}

test "two tabs on one level share their marks, and one's Undo can't erase the other's" {
  set_time_limit(120s)
  (first, second, elsewhere) =
    (open_level("lesson-1"), open_level("lesson-1"), open_level("lesson-2"))
  click_cells(first, "A2")
  click_cells(elsewhere, "A1")
  expect first.is_enabled("Undo")
  first.click("Give me a nudge")
  click_cells(second, "A3")
  expect first.is_disabled("Undo") and first.is_visible("Give me a nudge")
  click_cells(first, "B3")
  expect drawing(second) == "p#p./A##./AA../##S#"
  elsewhere.reload()
  expect drawing(elsewhere) == "A.p#/.#.p/.#+#/..S#"
}

test "the game goes on when the browser can't save" {
  tab = open_level("lesson-1")
  click_cells(tab, "A2")
  tab.set_storage_full(true)
  click_cells(tab, "A3 B3 C3")
  expect tab.texts(css(".standing")) == ["Solved"]
}

test "every kind of move is saved, and a drag only once it's let go" {
  set_time_limit(120s)
  (tab, watcher) = (open_level("lesson-1"), open_level("lesson-1"))
  tab.press_in(cell("D1"), "o")
  click_cells(tab, "A2")
  for (button, picture) in [
    ("Undo", "p#po/.##./..../##S#"),
    ("Redo", "p#po/A##./..../##S#"),
    ("Start over", "p#p./.##./..../##S#"),
  ] {
    tab.click(button)
    expect drawing(watcher) == picture
  }

  tab.point_at(cell("A3"), 20.0, 20.0)
  tab.pointer_down()
  expect drawing(tab) == "p#p./.##./A.../##S#" and drawing(watcher) == "p#p./.##./..../##S#"
  tab.pointer_up()
  expect drawing(watcher) == "p#p./.##./A.../##S#"
}

test "a level that's only been started isn't ticked" {
  tab = open_level("lesson-1")
  click_cells(tab, "A2 A3 B3")
  tab.click("Puzzles")
  expect tab.count(css("a.solved")) == 0
}

test "progress that an earlier build saved is carried on, and doesn't come back over later moves" {
  tab = open_blank_tab()
  marks = `"marks": {"lesson-2": ["awning"` + `, "undecided"`.repeat(15) + `]}`
  earlier = `{"last_played": "lesson-2", "solved": ["lesson-1"], ` + marks + `}`
  tab.store(:local, progress_key, earlier)
  tab.visit("/")
  expect drawing(tab) == "A.p#/.#.p/.#+#/..S#"
  tab.click("Start over")
  click_cells(tab, "B1")
  tab.reload()
  expect drawing(tab) == ".Ap#/.#.p/.#+#/..S#"
  tab.click("Puzzles")
  expect tab.texts(css("a.solved")) == ["1"]

  // It's left there, in case that build is put back.
  expect tab.stored(:local, progress_key) == earlier
}
