// The timetable for the dash to the station, once a map is solved. Times are in seconds.
import ./district { District }
import ./forecast { Forecast }
import ./puzzle { Puzzle }
import ./routes { is_least_soaking, is_route, soaking }

const first_start = 0.5
const seconds_a_cell = 0.4
const gap_at_the_door = 0.3

// `route` has the cells that they enter, and `drops` how wet they are after each number of steps.
pub data Runner { key start: Int, route: List<Int>, drops: List<Int>, sets_off: F64 = 0.0 }

// Whether they take a driest route to the station, count its drops as they go, and end on their own
// number.
pub spec fn Runner.runs_true(self, puzzle: Puzzle) -> Bool {
  (district, awnings) = (puzzle.district, puzzle.answer)
  wet = soaking(district, awnings, @route)
  is_route(district, @start, @route)
    and is_least_soaking(district, awnings, @start, wet)
    and @drops.size == @route.size + 1
    and every steps, drops in @drops { drops == soaking(district, awnings, @route[..steps]) }
    and district.lots[@start] is :person(number)
    and @soaking() == number
}

// Everyone in the order in which they arrive. Each waits just long enough to have the door free.
pub fn line_up(puzzle: Puzzle) -> List<Runner> {
  claim every runner in result { runner.runs_true(puzzle) }
  claim is_permutation(result.map(runner => runner.start), puzzle.district.people())

  forecast = Forecast(puzzle.district, puzzle.answer)
  var runners = forecast.district.people().map(start => runner_from(forecast, start))
  prove runners.map(runner => runner.start) == puzzle.district.people()
  runners.sort_by(runner => runner.route.size)

  spec starts = runners.map(runner => runner.start)
  prove is_permutation(starts, puzzle.district.people())
  var door_is_free = 0.0
  for edit runner in runners {
    invariant runners.map(it => it.start) == starts
    invariant every other in runners { other.runs_true(puzzle) }

    runner.sets_off = max(first_start, door_is_free - runner.duration())
    door_is_free = runner.arrives() + gap_at_the_door
  }

  runners
}

fn runner_from(forecast: Forecast, start: Int) -> Runner {
  claim result.start == start and forecast.driest_route(start) == result.route
  claim result.drops.size == result.route.size + 1
  claim every steps, drops in result.drops {
    drops == soaking(forecast.district, forecast.awnings, result.route[..steps])
  } by {
    drops_add_up(forecast.district, forecast.awnings, start, result.route, steps)
  }

  route = forecast.driest_route(start) else panic("someone is walled in")
  drops = List.filled_by(
    route.size + 1,
    steps => route[..steps].sum(cell => forecast.district.rain_on(cell, forecast.awnings)),
  )
  Runner { start, route, drops }
}

proof fn drops_add_up(district: District, awnings: [Bool], from: Int, route: [Int], steps: Int) {
  require awnings.size == district.lots.size,
    is_route(district, from, route),
    0 <= steps <= route.size
  claim every cell in route { district.has(cell) }
  claim soaking(district, awnings, route[..steps])
    == route[..steps].sum(cell => district.rain_on(cell, awnings))
  decreases route.size

  if route.size > 0 {
    drops_add_up(district, awnings, route[0], route[1..], max(steps - 1, 0))
  }
}

pub fn Runner.soaking(self) -> Int { @drops[@route.size] }

fn Runner.duration(self) -> F64 { F64(@route.size) * seconds_a_cell }

pub fn Runner.arrives(self) -> F64 { @sets_off + @duration() }

pub fn Runner.is_running(self, time: F64) -> Bool { @sets_off <= time < @arrives() }

// How many whole steps they've taken, and how much of the next.
pub fn Runner.steps_at(self, time: F64) -> (Int, F64) {
  steps = ((time - @sets_off) / seconds_a_cell).clamp(0.0, F64(@route.size))
  (steps.floor().to_int_clamped(0, @route.size), steps - steps.floor())
}
