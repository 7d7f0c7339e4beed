// Which cells a drag paints, in the page.
import json
import random
import test_tabs { BrowserTab, css, open_blank_tab, open_tab }
import ./draft { Plot }
import ./test_helpers/drafts { draft_from }
import ./test_helpers/drag_model { MapPoint, cells_on, in_steps, random_path }
import ./test_helpers/making { draw, picture, remark }
import ./test_helpers/playing { cell, click_cells, drawing, open_level }
import ./test_helpers/saves { draft_key }

with test_tabs

// The mouse is reported at just these points.
fn drag(tab: BrowserTab, path: [MapPoint]) {
  size = tab.bounding_box(css(".cells")).width / F64(tab.count(css(".initial")) / 2)
  for at, (x, y) in path {
    tab.point_at(css(".cells"), x * size, y * size)
    if at == 0 { tab.pointer_down() }
  }

  tab.pointer_up()
}

// The top rows of an 8 × 8 draft that's otherwise blank.
fn blank_below(rows: Str) -> Text {
  "{rows}/" + "......../".repeat(7 - rows.split('/').list().size) + "S......."
}

test "a drag paints a street, even if it's let go off the map" {
  tab = open_tab("/")
  tab.point_at(cell("A3"), 20.0, 20.0)
  tab.pointer_down()
  tab.point_at(cell("C3"), 20.0, 20.0)
  tab.point_at(cell("C3"), 20.0, 300.0)
  tab.pointer_up()
  tab.point_at(cell("D2"), 20.0, 20.0)
  expect drawing(tab) == "p#p./.##./AAA./##S#"
  tab.click("Undo")
  expect drawing(tab) == "p#p./.##./..../##S#"
}

test "a second finger is ignored, and a touch that's canceled leaves no marks" {
  tab = open_blank_tab()
  tab.add_touch_screen()
  tab.visit("/")
  tab.finger_down(cell("A3"), 20.0, 20.0)
  tab.finger_down(cell("D1"), 20.0, 20.0, finger: 2)
  tab.finger_move(cell("B3"), 20.0, 20.0)
  expect drawing(tab) == "p#p./.##./AA../##S#"
  tab.cancel_touch()
  tab.tap(cell("D2"))
  expect drawing(tab) == "p#p./.##A/..../##S#"
}

test "a finger paints a street as one change, and a touch that's canceled leaves nothing" {
  tab = open_blank_tab()
  tab.add_touch_screen()
  tab.visit("/?make")
  for (from, to, is_canceled) in [("A1", "D1", false), ("A2", "A4", true)] {
    tab.finger_down(cell(from), 20.0, 20.0)
    tab.finger_move(cell(to), 20.0, 20.0)
    if is_canceled { tab.cancel_touch() } else { tab.finger_up() }
  }

  expect picture(tab) == "AAAA./...../...../...../S...."
  tab.tap("Undo")
  expect picture(tab) == "...../...../...../...../S...."
}

test "a drag that goes round the map paints only where it left and came back" {
  set_time_limit(120s)
  tab = open_tab("/?make")
  draw(tab, ".PPP./...../.A.../...../S....")
  drag(tab, [(0.5, 0.5), (0.5, -0.5), (4.5, -0.5), (4.5, 0.5)])
  expect picture(tab) == "APPPA/...../.A.../...../S...."

  player = open_level("drizzle-1")
  drag(player, [(0.5, 0.5), (0.5, -0.5), (3.5, -0.5), (3.5, 0.5)])
  expect drawing(player).starts_with("A..A")
}

test "a swipe off the edge paints the last cell of its street" {
  set_time_limit(120s)
  tab = open_tab("/?make")
  tab.click("8 × 8")
  drag(tab, [(0.5, 0.5), (2.5, 0.5), (4.5, 0.5), (6.5, 0.5), (8.1, 0.5)])
  expect picture(tab) == blank_below("AAAAAAAA")

  player = open_level("lesson-1")
  size = player.bounding_box(css(".cells")).width / 4.0
  player.finger_down(css(".cells"), 0.5 * size, 2.5 * size)
  for x in [2.5, 4.1] { player.finger_move(css(".cells"), x * size, 2.5 * size) }
  player.finger_up()
  expect drawing(player) == "p#!./.##./AAAA/##S#"
}

test "a slanting drag paints the same cells at any speed, as one change" {
  set_time_limit(120s)
  tab = open_tab("/?make")
  tab.click("8 × 8")
  for steps in [1, 3, 30] {
    drag(tab, in_steps([(0, 0), (5, 2)], steps))
    expect picture(tab) == blank_below("AA....../.AAAA.../....AA..")
    tab.click("Undo")
    expect tab.is_disabled("Start over")
  }
}

test "a slanting drag gives the last seats to the cells that it passes first" {
  set_time_limit(120s)
  tab = open_tab("/?make")
  crowd = "......../......../PPPPPPPP/PPPPPPPP/PPPPPPP./S......."
  draw(tab, "......../......../{crowd}")
  tab.click("Person")
  drag(tab, [(5.5, 0.5), (0.5, 2.5)])
  expect picture(tab) == "....PP../....P.../{crowd}" and remark(tab) == "The train seats 26."
}

test "any drag on a draft paints just what it passes, at any speed" {
  set_time_limit(120s)
  (brush, plot) = each(("Awning", Plot.awning), ("Person", Plot.person), ("Station", Plot.station))
  var rng = random.new(brush.size + Int(plot))

  // Three seats are left.
  before = draft_from("P.P.P.P/.P#P.P./P.PAP.P/.P.S.P./P.P.P#P/.PAP.P./P.P.P..")
  tab = open_tab("/?make")
  tab.click(brush)
  for _ in 0..10 {
    path = random_path(7, edit rng)
    passed = cells_on(path, 7)
    var expected = copy before
    for at in if plot == :station { passed[passed.size - 1..] } else { passed[..] } {
      _ = expected.paint(at, plot)
    }

    for steps in [1, 2 + rng.below(6)] {
      tab.store(:unsent, draft_key, json.encode(before))
      drag(tab, in_steps(path, steps))
      expect tab.stored(:unsent, draft_key) == json.encode(expected)
    }
  }
}

// The mark on each cell of Lesson 5, or what else is there.
fn marks(tab: BrowserTab) -> List<Text> {
  List.filled_by(25, at => tab.name_of(css("#cell-{at}"))["A1: ".size..])
}

test "any drag on a puzzle marks just what it passes that was marked as its first cell was" {
  set_time_limit(120s)
  var rng = random.new(5)
  tab = open_level("lesson-5")

  // This leaves room on the screen for two cells round the map.
  tab.resize(1280, 540)
  click_cells(tab, "C1 A2 E3 B4 D5")
  before = marks(tab)
  for _ in 0..14 {
    path = random_path(5, edit rng)
    passed = cells_on(path, 5)
    first = before[passed[0]]
    if first is not "undecided" | "awning" { continue }
    for steps in [1, 2 + rng.below(6)] {
      drag(tab, in_steps(path, steps))
      changed = if first == "awning" { "open" } else { "awning" }
      for at, mark in marks(tab) {
        if passed.has(at) and before[at] == first {
          expect mark == changed
        } else if before[at] is "undecided" | "awning" {
          expect mark == before[at]
        }
      }

      tab.press("ctrl+z")
    }
  }
}
