// Which cells a drag paints, in the page.
import test_tabs { BrowserTab, css, open_tab }
import ./making { draw, picture }
import ./playing { drawing, open_level }

with test_tabs

// A point in cells from the map's top left corner, so the middle of A1 is (0.5, 0.5).
type Spot = (F64, F64)

// The mouse is reported at just these spots.
fn drag(tab: BrowserTab, path: [Spot]) {
  size = tab.bounding_box(css(".cells")).width / F64(tab.count(css(".initial")) / 2)
  for at, (x, y) in path {
    tab.point_at(css(".cells"), x * size, y * size)
    if at == 0 { tab.pointer_down() }
  }

  tab.pointer_up()
}

test "a drag that goes round the map paints only where it left and came back" {
  set_time_limit(120s)
  tab = open_tab("/?make")
  draw(tab, ".PPP./...../.A.../...../S....")
  drag(tab, [(0.5, 0.5), (0.5, -0.5), (4.5, -0.5), (4.5, 0.5)])
  expect picture(tab) == "APPPA/...../.A.../...../S...."

  player = open_level("drizzle-1")
  drag(player, [(0.5, 0.5), (0.5, -0.5), (3.5, -0.5), (3.5, 0.5)])
  expect drawing(player).starts_with("A..A")
}
