import test_tabs { css, open_blank_tab, open_tab, role }
import ./test_helpers/playing { cell, click_cells, drawing, open_level }
import ./test_helpers/saves { progress_key }

with test_tabs

test "each level keeps its own marks through a change of level, Back and a reload" {
  tab = open_level("lesson-1")
  click_cells(tab, "A2")
  tab.click("Puzzles")
  tab.click("Lesson 2: The long way round")
  expect drawing(tab) == "..p#/.#.p/.#+#/..S#"
  expect tab.is_disabled("Undo") and tab.count(role(:dialog)) == 0
  click_cells(tab, "B1")
  tab.back()
  expect drawing(tab) == "p#p./A##./..../##S#"
  tab.forward()
  tab.reload()
  expect drawing(tab) == ".Ap#/.#.p/.#+#/..S#"
  expect open_tab("/").texts(css("h2")) == ["Lesson 2: The long way round"]
}

test "a solved level stays ticked after it's started over" {
  tab = open_level("lesson-1")
  click_cells(tab, "A2 A3 B3 C3")
  tab.click("Start over")
  tab.click("Puzzles")
  expect tab.texts(css("a.solved")) == ["1"] and tab.is_visible("Lesson 1: Not a drop, solved")
}

test "solving the last puzzle that's listed brings ten more" {
  tab = open_level("lesson-1")
  tab.store(:unsent, progress_key, `{"solved": ["shower-10"]}`)
  tab.click("Puzzles")
  expect tab.count(css("a[aria-label^=Shower]")) == 20
    and tab.count(css("a[aria-label^=Drizzle]")) == 10
}

test "a district's signs are drawn on their own streets, and judge the marks there" {
  tab = open_level("drizzle-1")
  expect tab.texts(css(".initial")).join("") == "ABCDE12345"
  expect tab.texts(css(".sign text")) == ["3", "1", "1", "3"]
  expect tab.texts(css(".crowd text")) == ["3", "1", "2", "1", "1", "1"]
  expect tab.attribute(css(".sign[aria-label^=First]"), "transform") == "translate(-31 50)"
  expect tab.is_visible(role(:img, "First Street has 3 awnings. You've marked 0."))
  click_cells(tab, "E2 E5")
  expect tab.attribute(css(".sign[data-verdict=broken]"), "aria-label")
    == "Eel Lane has 1 awning. You've marked 2. Broken: too many."
  expect tab.attribute(css(".sign[data-verdict=broken]"), "transform") == "translate(450 -31)"
  expect tab.texts(css(".standing")) == ["13 cells undecided, 1 clue broken"]
  click_cells(tab, "E5")
  expect tab.texts(css(".sign[data-verdict=met]")) == ["1"]
}

test "keys do nothing while a district is being made, and leaving abandons it" {
  tab = open_level("lesson-1")
  click_cells(tab, "A2")
  tab.click("Puzzles")
  tab.click("Drizzle 1")
  expect tab.is_visible("The clouds are gathering…")
  tab.press("ctrl+z")
  tab.back()
  test_tabs.wait(1s)
  expect drawing(tab) == "p#p./A##./..../##S#"
}

test "two tabs on one level share their marks, and one's Undo can't erase the other's" {
  set_time_limit(120s)
  (first, second, elsewhere) =
    (open_level("lesson-1"), open_level("lesson-1"), open_level("lesson-2"))
  click_cells(first, "A2")
  click_cells(elsewhere, "A1")
  expect first.is_enabled("Undo")
  first.click("Give me a nudge")
  click_cells(second, "A3")
  expect first.is_disabled("Undo") and first.is_visible("Give me a nudge")
  click_cells(first, "B3")
  expect drawing(second) == "p#p./A##./AA../##S#"
  elsewhere.reload()
  expect drawing(elsewhere) == "A.p#/.#.p/.#+#/..S#"
}

test "a bad link says so, and damaged saves are passed over" {
  tab = open_level("hail-3")
  expect tab.texts(role(:alert)) == ["That link doesn't name a puzzle, so here's another."]
  tab.store(:unsent, progress_key, each("nonsense", `{"marks": {"lesson-1": ["awning"]}}`))
  tab.reload()
  expect drawing(tab) == "p#p./.##./..../##S#"
}

test "the game goes on when the browser can't save" {
  tab = open_level("lesson-1")
  click_cells(tab, "A2")
  tab.set_storage_full(true)
  click_cells(tab, "A3 B3 C3")
  expect tab.texts(css(".standing")) == ["Solved"]
}

test "every kind of move is saved, and a drag only once it's let go" {
  set_time_limit(120s)
  (tab, watcher) = (open_level("lesson-1"), open_level("lesson-1"))
  tab.press_in(cell("D1"), "o")
  click_cells(tab, "A2")
  for (button, picture) in [
    ("Undo", "p#po/.##./..../##S#"),
    ("Redo", "p#po/A##./..../##S#"),
    ("Start over", "p#p./.##./..../##S#"),
  ] {
    tab.click(button)
    expect drawing(watcher) == picture
  }

  tab.point_at(cell("A3"), 20.0, 20.0)
  tab.pointer_down()
  expect drawing(tab) == "p#p./.##./A.../##S#" and drawing(watcher) == "p#p./.##./..../##S#"
  tab.pointer_up()
  expect drawing(watcher) == "p#p./.##./A.../##S#"
}

test "a level that's only been started isn't ticked" {
  tab = open_level("lesson-1")
  click_cells(tab, "A2 A3 B3")
  tab.click("Puzzles")
  expect tab.count(css("a.solved")) == 0
}

test "progress that an earlier build saved is carried on, and doesn't come back over later moves" {
  tab = open_blank_tab()
  marks = `"marks": {"lesson-2": ["awning"` + `, "undecided"`.repeat(15) + `]}`
  earlier = `{"last_played": "lesson-2", "solved": ["lesson-1"], ` + marks + `}`
  tab.store(:local, progress_key, earlier)
  tab.visit("/")
  expect drawing(tab) == "A.p#/.#.p/.#+#/..S#"
  tab.click("Start over")
  click_cells(tab, "B1")
  tab.reload()
  expect drawing(tab) == ".Ap#/.#.p/.#+#/..S#"
  tab.click("Puzzles")
  expect tab.texts(css("a.solved")) == ["1"]

  // It's left there, in case that build is put back.
  expect tab.stored(:local, progress_key) == earlier
}
