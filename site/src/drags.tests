// Which cells a drag paints, in the page.
import test_tabs { BrowserTab, css, open_tab }
import ./making { draw, picture, remark }
import ./playing { drawing, open_level }

with test_tabs

// A point in cells from the map's top left corner, so the middle of A1 is (0.5, 0.5).
type Spot = (F64, F64)

// The mouse is reported at just these spots.
fn drag(tab: BrowserTab, path: [Spot]) {
  size = tab.bounding_box(css(".cells")).width / F64(tab.count(css(".initial")) / 2)
  for at, (x, y) in path {
    tab.point_at(css(".cells"), x * size, y * size)
    if at == 0 { tab.pointer_down() }
  }

  tab.pointer_up()
}

// The same path, with each of its lines reported in this many steps.
fn in_steps(path: [Spot], steps: Int) -> List<Spot> {
  var spots: List<Spot> = [path[0]]
  for at in 1..path.size {
    ((x, y), (to_x, to_y)) = (path[at - 1], path[at])
    for step in 1..=steps {
      part = F64(step) / F64(steps)
      spots.push((x + (to_x - x) * part, y + (to_y - y) * part))
    }
  }

  spots
}

// The top rows of an 8 × 8 draft that's otherwise blank.
fn blank_below(rows: Str) -> Text {
  "{rows}/" + "......../".repeat(7 - rows.split('/').list().size) + "S......."
}

test "a drag that goes round the map paints only where it left and came back" {
  set_time_limit(120s)
  tab = open_tab("/?make")
  draw(tab, ".PPP./...../.A.../...../S....")
  drag(tab, [(0.5, 0.5), (0.5, -0.5), (4.5, -0.5), (4.5, 0.5)])
  expect picture(tab) == "APPPA/...../.A.../...../S...."

  player = open_level("drizzle-1")
  drag(player, [(0.5, 0.5), (0.5, -0.5), (3.5, -0.5), (3.5, 0.5)])
  expect drawing(player).starts_with("A..A")
}

test "a swipe off the edge paints the last cell of its street" {
  set_time_limit(120s)
  tab = open_tab("/?make")
  tab.click("8 × 8")
  drag(tab, [(0.5, 0.5), (2.5, 0.5), (4.5, 0.5), (6.5, 0.5), (8.1, 0.5)])
  expect picture(tab) == blank_below("AAAAAAAA")

  player = open_level("lesson-1")
  size = player.bounding_box(css(".cells")).width / 4.0
  player.finger_down(css(".cells"), 0.5 * size, 2.5 * size)
  for x in [2.5, 4.1] { player.finger_move(css(".cells"), x * size, 2.5 * size) }
  player.finger_up()
  expect drawing(player) == "p#p./.##./AAAA/##S#"
}

test "a slanting drag paints the same cells at any speed, as one change" {
  set_time_limit(120s)
  tab = open_tab("/?make")
  tab.click("8 × 8")
  for steps in [1, 3, 30] {
    drag(tab, in_steps([(0.5, 0.5), (5.5, 2.5)], steps))
    expect picture(tab) == blank_below("AA....../.AAAA.../....AA..")
    tab.click("Undo")
    expect tab.is_disabled("Start over")
  }
}

test "a slanting drag gives the last seats to the cells that it passes first" {
  set_time_limit(120s)
  tab = open_tab("/?make")
  crowd = "......../......../PPPPPPPP/PPPPPPPP/PPPPPPP./S......."
  draw(tab, "......../......../{crowd}")
  tab.click("Person")
  drag(tab, [(5.5, 0.5), (0.5, 2.5)])
  expect picture(tab) == "....PP../....P.../{crowd}" and remark(tab) == "The train seats 26."
}
