// Finds the driest way home from every cell, for one layout of awnings.
import ./district { Direction, District, Lot }
import ./routes {
  Cells, can_get_home, includes, is_least_soaking, is_route, is_step, numbers_fit, soaking,
}

part lemmas/forecast

// The rules only know of walking to the station. But someone who is solving the puzzle can also
// stop at any person, whose number tells how wet the rest of the way is.
pub type Goal = station | station_or_person

// The best way from a cell: how wet it is, how long it is, and the cell that it enters first.
data Way { wet: Size, steps: Size, next: Int }

// Each cell's way is as good as its neighbors' ways allow. A cell that's walled in has none.
pub type Forecast {
  pub readonly district: District,
  pub readonly awnings: List<Bool>,
  pub readonly goal: Goal,
  ways: List<Way?>,
}
  claim @awnings.size == @district.lots.size and @ways.size == @district.lots.size
  claim every cell in 0..@ways.size {
    is_best_way(@district, @awnings, @goal, @ways, cell, @ways[cell])
  }

// This is Bellman and Ford's method, which improves each cell's way until none changes.
pub fn Forecast.new(district: District, awnings: [Bool], goal: Goal = :station) -> Forecast {
  require awnings.size == district.lots.size
  claim result.district == district and result.awnings == awnings and result.goal == goal

  var ways = List<Way?>.filled(awnings.size, none)
  loop {
    // A sweep backward carries news up and to the left in one go, which saves most of the rounds.
    for cell in reverse 0..ways.size { ways[cell] = best_way(district, awnings, goal, ways, cell) }

    var is_settled = true
    for cell in 0..ways.size {
      invariant if is_settled {
        every done in 0..cell { is_best_way(district, awnings, goal, ways, done, ways[done]) }
      }

      way = best_way(district, awnings, goal, ways, cell)
      if way != ways[cell] { (ways[cell], is_settled) = (way, false) }
    }

    if is_settled { return Forecast { district, awnings, goal, ways } }
  }
}

// The fewest uncovered cells that someone must enter, or none if they're walled in.
pub fn Forecast.least_soaking(self, from: Int) -> Int? {
  require @district.has(from), @goal == :station
  claim if result is some(wet) { is_least_soaking(@district, @awnings, from, wet) }
  claim if result is none {
    every route: Cells { not is_route(@district, from, route.cells) }
  }

  proof some_route_is_as_dry(self, @awnings, from)
  proof no_route_is_drier(self, @awnings, from)
  (try @ways[from]).wet
}

// The cells that a driest route enters. Of several such routes, it's one of the shortest.
pub fn Forecast.driest_route(self, from: Int) -> List<Int>? {
  require @district.has(from), @goal == :station
  claim (result is none) == (@least_soaking(from) is none)
  claim if result is some(route) {
    is_route(@district, from, route) and @least_soaking(from) == soaking(@district, @awnings, route)
  }

  way = try @ways[from]
  if @district.lots[from] == :station { return [] }
  [way.next] + try @driest_route(way.next)
}

// A person's soaking, judged by their first step and so not by their own number. It's a limit for
// other layouts too: with more awnings they do no worse, and with fewer they do no better.
pub fn Forecast.soaking_of_person(self, from: Int) -> Int {
  require @district.has(from), @district.lots[from] is :person(_)
  claim every actual: [Bool] {
    if can_be_trusted(self, actual) and includes(actual, @awnings) {
      can_get_home(@district, actual, from, result)
    }
  }

  claim every actual: [Bool] {
    if can_be_trusted(self, actual) and includes(@awnings, actual) {
      not can_get_home(@district, actual, from, result - 1)
    }
  }

  // The same holds of routes to the goal, whether or not other people's numbers are right.
  claim every layout: [Bool] {
    if includes(layout, @awnings) { can_reach(@district, layout, @goal, from, result) }
  }

  claim every layout: [Bool] {
    if includes(@awnings, layout) { not can_reach(@district, layout, @goal, from, result - 1) }
  }

  way = best_step(@district, @awnings, @ways, from) else panic("someone is walled in")
  proof step_sets_limits(self, from, way)
  proof step_sets_limits_to_goal(self, from, way)
  way.wet
}

// The cells that a person enters on the way that `soaking_of_person` counts, as far as its goal.
pub fn Forecast.walk_to_goal(self, from: Int) -> List<Int> {
  var cells = List<Int>(), ahead = best_step(@district, @awnings, @ways, from)
  while ahead is some(way) and way.steps > 0 {
    cells.push(way.next)
    ahead = @ways[way.next]
  }

  cells
}

// Stopping at a person is only sound if their number is right.
pub spec fn can_be_trusted(forecast: Forecast, actual: [Bool]) -> Bool {
  actual.size == forecast.awnings.size
    and (forecast.goal == :station or numbers_fit(forecast.district, actual))
}

// Whether some route from this cell to the goal comes to at most `limit`.
pub spec fn can_reach(
  district: District,
  awnings: [Bool],
  goal: Goal,
  from: Int,
  limit: Int,
) -> Bool {
  require awnings.size == district.lots.size

  any route: Cells {
    soaking_to_goal(district, awnings, goal, from, route.cells) is some(wet) and wet <= limit
  }
}

// How wet a route is as far as the goal, plus the number of any person that it stops at. It's none
// if the route doesn't get there.
spec fn soaking_to_goal(
  district: District,
  awnings: [Bool],
  goal: Goal,
  from: Int,
  route: [Int],
) -> Int? {
  require awnings.size == district.lots.size
  decreases route.size

  next = try route.first()
  if not is_step(district, from, next) { return none }
  rain = district.rain_on(next, awnings)
  if soaking_after(goal, district.lots[next]) is some(rest) { return rain + rest }
  rain + try soaking_to_goal(district, awnings, goal, next, route[1..])
}

// How much wetter someone gets after reaching this lot, if that's known without walking on.
table soaking_after(goal: Goal, lot: Lot) -> Size? {
  _                  | :station        => 0
  :station_or_person | :person(number) => number
  _                  | _               => none
}

fn best_way(district: District, awnings: [Bool], goal: Goal, ways: [Way?], from: Int) -> Way? {
  require district.has(from), awnings.size == district.lots.size, ways.size == awnings.size
  claim is_best_way(district, awnings, goal, ways, from, result)

  wet = soaking_after(goal, district.lots[from])
    else return best_step(district, awnings, ways, from)
  Way { wet, steps: 0, next: from }
}

// The best way that begins by stepping to a neighbor, and goes on by that neighbor's way.
fn best_step(district: District, awnings: [Bool], ways: [Way?], from: Int) -> Way? {
  require district.has(from), awnings.size == district.lots.size, ways.size == awnings.size
  claim is_best_step(district, awnings, ways, from, result)

  north = way_toward(district, awnings, ways, from, :north)
  east = way_toward(district, awnings, ways, from, :east)
  south = way_toward(district, awnings, ways, from, :south)
  west = way_toward(district, awnings, ways, from, :west)
  better(better(north, east), better(south, west))
}

fn way_toward(
  district: District,
  awnings: [Bool],
  ways: [Way?],
  from: Int,
  direction: Direction,
) -> Way? {
  require district.has(from), awnings.size == district.lots.size, ways.size == awnings.size

  next = try district.step(from, direction)
  rest = try ways[next]
  Way { wet: district.rain_on(next, awnings) + rest.wet, steps: rest.steps + 1, next }
}

fn better(first: Way?, second: Way?) -> Way? {
  a = first else return second
  b = second else return first
  if b.wet < a.wet or (b.wet == a.wet and b.steps < a.steps) { b } else { a }
}
