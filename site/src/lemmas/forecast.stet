// A forecast made for one layout of awnings also puts limits on the routes under another, `actual`.
part of forecast

spec fn is_best_way(
  district: District,
  awnings: [Bool],
  goal: Goal,
  ways: [Way?],
  from: Int,
  best: Way?,
) -> Bool {
  require district.has(from), awnings.size == district.lots.size, ways.size == awnings.size

  wet = soaking_after(goal, district.lots[from])
    else return is_best_step(district, awnings, ways, from, best)
  best is some(way) and way.wet == wet
}

// It's one step and then that neighbor's way, and no other neighbor offers a drier one.
spec fn is_best_step(
  district: District,
  awnings: [Bool],
  ways: [Way?],
  from: Int,
  best: Way?,
) -> Bool {
  require district.has(from), awnings.size == district.lots.size, ways.size == awnings.size

  is_real = best is none
    or (best is some(way)
      and district.has(way.next)
      and is_step(district, from, way.next)
      and ways[way.next] is some(rest)
      and way.wet == district.rain_on(way.next, awnings) + rest.wet
      and way.steps == rest.steps + 1)

  is_real and every direction: Direction {
    if district.step(from, direction) is some(next) and ways[next] is some(other) {
      best is some(found) and found.wet <= district.rain_on(next, awnings) + other.wet
    }
  }
}

// With these awnings or more, following the forecast gets you home no wetter than it says.
proof fn some_route_is_as_dry(forecast: Forecast, actual: [Bool], from: Int) {
  require forecast.district.has(from), can_be_trusted(forecast, actual)
  require includes(actual, forecast.awnings)
  claim if forecast.ways[from] is some(way) {
    can_get_home(forecast.district, actual, from, way.wet)
  }

  decreases forecast.ways[from]?.steps else 0

  district = forecast.district
  way = forecast.ways[from] else return
  if district.lots[from] == :station {
    prove is_route(district, from, []) and soaking(district, actual, []) == 0
  } else if soaking_after(forecast.goal, district.lots[from]) is none {
    some_route_is_as_dry(forecast, actual, way.next)
    step_then_go_on(district, actual, from, way.next, forecast.ways[way.next]?.wet else 0)
  }
}

proof fn step_then_go_on(district: District, awnings: [Bool], from: Int, next: Int, limit: Int) {
  require awnings.size == district.lots.size, is_step(district, from, next)
  require can_get_home(district, awnings, next, limit)
  claim can_get_home(district, awnings, from, district.rain_on(next, awnings) + limit)

  prove every rest: Cells {
    if is_route(district, next, rest.cells) and soaking(district, awnings, rest.cells) <= limit {
      can_get_home(district, awnings, from, district.rain_on(next, awnings) + limit)
    }
  } by {
    prove is_route(district, from, [next] + rest.cells)
  }
}

// With these awnings or fewer, every route is at least as wet as the forecast says.
proof fn no_route_is_drier(forecast: Forecast, actual: [Bool], from: Int) {
  require forecast.district.has(from), can_be_trusted(forecast, actual)
  require includes(forecast.awnings, actual)
  claim every route: Cells {
    if is_route(forecast.district, from, route.cells) {
      forecast.ways[from] is some(way)
        and way.wet <= soaking(forecast.district, actual, route.cells)
    }
  } by {
    route_is_no_drier(forecast, actual, from, route.cells)
  }
}

proof fn route_is_no_drier(forecast: Forecast, actual: [Bool], from: Int, route: [Size]) {
  require is_route(forecast.district, from, route), can_be_trusted(forecast, actual)
  require includes(forecast.awnings, actual)
  claim forecast.ways[from] is some(way) and way.wet <= soaking(forecast.district, actual, route)
  decreases route.size

  // At a goal the forecast is exact. Elsewhere, this is by induction on the rest of the route.
  if soaking_after(forecast.goal, forecast.district.lots[from]) is none {
    route_is_no_drier(forecast, actual, route[0], route[1..])
  }
}

proof fn step_sets_limits(forecast: Forecast, from: Int, way: Way) {
  require forecast.district.has(from), forecast.district.lots[from] != :station
  require is_best_step(forecast.district, forecast.awnings, forecast.ways, from, way)
  claim every actual: [Bool] {
    if can_be_trusted(forecast, actual) and includes(actual, forecast.awnings) {
      can_get_home(forecast.district, actual, from, way.wet)
    }
  } by {
    step_is_as_dry(forecast, actual, from, way)
  }

  claim every actual: [Bool] {
    if can_be_trusted(forecast, actual) and includes(forecast.awnings, actual) {
      not can_get_home(forecast.district, actual, from, way.wet - 1)
    }
  } by {
    no_step_is_drier(forecast, actual, from, way)
  }
}

proof fn step_is_as_dry(forecast: Forecast, actual: [Bool], from: Int, way: Way) {
  require forecast.district.has(from), can_be_trusted(forecast, actual)
  require is_best_step(forecast.district, forecast.awnings, forecast.ways, from, way)
  require includes(actual, forecast.awnings)
  claim can_get_home(forecast.district, actual, from, way.wet)

  some_route_is_as_dry(forecast, actual, way.next)
  step_then_go_on(forecast.district, actual, from, way.next, forecast.ways[way.next]?.wet else 0)
}

proof fn no_step_is_drier(forecast: Forecast, actual: [Bool], from: Int, way: Way) {
  require forecast.district.has(from), can_be_trusted(forecast, actual)
  require is_best_step(forecast.district, forecast.awnings, forecast.ways, from, way)
  require includes(forecast.awnings, actual), forecast.district.lots[from] != :station
  claim not can_get_home(forecast.district, actual, from, way.wet - 1)

  prove every route: Cells {
    if is_route(forecast.district, from, route.cells) {
      way.wet <= soaking(forecast.district, actual, route.cells)
    }
  } by {
    route_is_no_drier(forecast, actual, route.cells[0], route.cells[1..])
  }
}

proof fn step_sets_limits_to_goal(forecast: Forecast, from: Int, way: Way) {
  require forecast.district.has(from)
  require is_best_step(forecast.district, forecast.awnings, forecast.ways, from, way)
  claim every actual: [Bool] {
    if includes(actual, forecast.awnings) {
      can_reach(forecast.district, actual, forecast.goal, from, way.wet)
    }
  } by {
    step_reaches_goal(forecast, actual, from, way)
  }

  claim every actual: [Bool] {
    if includes(forecast.awnings, actual) {
      not can_reach(forecast.district, actual, forecast.goal, from, way.wet - 1)
    }
  } by {
    prove every route: Cells {
      if soaking_to_goal(forecast.district, actual, forecast.goal, from, route.cells) is some(wet) {
        way.wet <= wet
      }
    } by {
      route_to_goal_is_no_drier(forecast, actual, from, way, route.cells)
    }
  }
}

proof fn step_reaches_goal(forecast: Forecast, actual: [Bool], from: Int, way: Way) {
  require forecast.district.has(from), includes(actual, forecast.awnings)
  require is_best_step(forecast.district, forecast.awnings, forecast.ways, from, way)
  claim can_reach(forecast.district, actual, forecast.goal, from, way.wet)
  decreases way.steps

  (district, goal) = (forecast.district, forecast.goal)
  rest = forecast.ways[way.next] else return
  if soaking_after(goal, district.lots[way.next]) is not none {
    prove soaking_to_goal(district, actual, goal, from, [way.next]) is some(wet) and wet <= way.wet
    return
  }

  step_reaches_goal(forecast, actual, way.next, rest)
  prove every route: Cells {
    if soaking_to_goal(district, actual, goal, way.next, route.cells) is some(wet)
        and wet <= rest.wet {
      can_reach(district, actual, goal, from, way.wet)
    }
  } by {
    prove soaking_to_goal(district, actual, goal, from, [way.next] + route.cells) is some(whole)
      and whole <= way.wet
  }
}

proof fn route_to_goal_is_no_drier(
  forecast: Forecast,
  actual: [Bool],
  from: Int,
  best: Way?,
  route: [Size],
) {
  require forecast.district.has(from), includes(forecast.awnings, actual)
  require is_best_step(forecast.district, forecast.awnings, forecast.ways, from, best)
  claim if soaking_to_goal(forecast.district, actual, forecast.goal, from, route) is some(wet) {
    best is some(way) and way.wet <= wet
  }

  decreases route.size

  if route.first() is some(next)
      and forecast.district.has(next)
      and soaking_after(forecast.goal, forecast.district.lots[next]) is none {
    route_to_goal_is_no_drier(forecast, actual, next, forecast.ways[next], route[1..])
  }
}
