// What a pedestrian's number means. These definitions range over every route, so they never run.
// The code in forecast.stet is proved against them.
import ./district { Direction, District }

// A claim about every `Cells` covers lists of any length, even those too long for a computer.
pub spec data Cells { cells: [Size] }

// A route lists the cells that someone enters after leaving `from`, and ends at the station.
pub spec fn is_route(district: District, from: Int, route: [Int]) -> Bool {
  decreases route.size

  if not district.has(from) { return false }
  next = route.first() else return district.lots[from] == :station
  is_step(district, from, next) and is_route(district, next, route[1..])
}

pub spec fn is_step(district: District, from: Int, to: Int) -> Bool {
  district.has(from) and any direction: Direction { district.step(from, direction) == to }
}

// How many uncovered cells a route enters.
pub spec fn soaking(district: District, awnings: [Bool], route: [Int]) -> Int {
  require awnings.size == district.lots.size
  claim result >= 0

  next = route.first() else return 0
  if not district.has(next) { return 0 }
  district.rain_on(next, awnings) + soaking(district, awnings, route[1..])
}

// Whether some route from this cell enters at most `limit` uncovered cells.
pub spec fn can_get_home(district: District, awnings: [Bool], from: Int, limit: Int) -> Bool {
  require awnings.size == district.lots.size

  any route: Cells {
    is_route(district, from, route.cells) and soaking(district, awnings, route.cells) <= limit
  }
}

// Whether `number` is the exact minimum over all of the routes from this cell.
pub spec fn is_least_soaking(district: District, awnings: [Bool], from: Int, number: Int) -> Bool {
  require awnings.size == district.lots.size

  can_get_home(district, awnings, from, number)
    and not can_get_home(district, awnings, from, number - 1)
}

// Whether the first layout has every awning that the second has.
pub spec fn includes(more: [Bool], fewer: [Bool]) -> Bool {
  more.size == fewer.size and every cell in 0..more.size { more[cell] or not fewer[cell] }
}

pub spec fn numbers_fit(district: District, awnings: [Bool]) -> Bool {
  require awnings.size == district.lots.size

  every cell, lot in district.lots {
    if lot is :person(number) { is_least_soaking(district, awnings, cell, number) }
  }
}
