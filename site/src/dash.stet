// The timetable for the dash to the station, once a map is solved. Times are in seconds.
import ./forecast { Forecast }

const first_start = 0.5
const seconds_a_cell = 0.4
const gap_at_the_door = 0.3

// `route` has the cells that they enter, and `drops` how wet they are after each number of steps.
pub data Runner { key start: Int, route: List<Int>, drops: List<Int>, sets_off: F64 = 0.0 }

// Everyone in the order in which they arrive. Each waits just long enough to have the door free.
pub fn line_up(forecast: Forecast) -> List<Runner> {
  var runners = forecast.district.people().map(start => runner_from(forecast, start))
  runners.sort_by(runner => runner.route.size)

  var door_is_free = 0.0
  for edit runner in runners {
    runner.sets_off = max(first_start, door_is_free - runner.duration())
    door_is_free = runner.arrives() + gap_at_the_door
  }

  runners
}

fn runner_from(forecast: Forecast, start: Int) -> Runner {
  route = forecast.driest_route(start) else panic("someone is walled in")
  drops = List.filled_by(
    route.size + 1,
    steps => route[..steps].sum(cell => forecast.district.rain_on(cell, forecast.awnings)),
  )
  Runner { start, route, drops }
}

pub fn Runner.soaking(self) -> Int { @drops[@route.size] }

fn Runner.duration(self) -> F64 { F64(@route.size) * seconds_a_cell }

pub fn Runner.arrives(self) -> F64 { @sets_off + @duration() }

pub fn Runner.is_running(self, time: F64) -> Bool { @sets_off <= time < @arrives() }

// How many whole steps they've taken, and how much of the next.
pub fn Runner.steps_at(self, time: F64) -> (Int, F64) {
  steps = ((time - @sets_off) / seconds_a_cell).clamp(0.0, F64(@route.size))
  (steps.floor().to_int_clamped(0, @route.size), steps - steps.floor())
}
