// A draft's numbers are worked out on its bare plan. These show that they're right for the district
// too, since routes don't depend on numbers or signs.
part of draft

spec fn have_same_streets(a: District, b: District) -> Bool {
  a.side == b.side and every cell, lot in a.lots {
    (lot == :building) == (b.lots[cell] == :building)
      and (lot == :station) == (b.lots[cell] == :station)
  }
}

proof fn clues_change_no_soaking(a: District, b: District, awnings: [Bool]) {
  require have_same_streets(a, b), awnings.size == a.lots.size
  claim every from: Int {
    every route: Cells {
      is_route(a, from, route.cells) == is_route(b, from, route.cells)
        and soaking(a, awnings, route.cells) == soaking(b, awnings, route.cells)
    }
  } by {
    route_is_the_same(a, b, awnings, from, route.cells)
  }
}

proof fn route_is_the_same(a: District, b: District, awnings: [Bool], from: Int, route: [Size]) {
  require have_same_streets(a, b), awnings.size == a.lots.size
  claim is_route(a, from, route) == is_route(b, from, route)
  claim soaking(a, awnings, route) == soaking(b, awnings, route)
  decreases route.size

  if route.size > 0 { route_is_the_same(a, b, awnings, route[0], route[1..]) }
}
