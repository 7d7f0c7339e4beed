// Draws everyone running for the train, and the tracks that they leave.
import ./dash { Runner }
import ./district { District }
import ./geometry { center, move_to }
import ./person { Numeral, Person, hue }
import ./trail { points }

pub view Tracks(district: District, runners: [Runner], time: F64) {
  for runner in runners {
    (steps, _) = runner.steps_at(time)
    (x, y) = position(district, runner, time)
    so_far =
      "{points(district, [runner.start] + runner.route[..steps])} {x.to_fixed(0)},{y.to_fixed(0)}"
    lane = lane_of(runners, runner)
    <g transform="translate({lane} {lane})">
      <polyline class="casing" points={so_far}/>
      <polyline
        class="track"
        data-from={runner.start}
        points={so_far}
        stroke="hsl({hue(runner.start)} 85% 74%)"
      />
    </g>
  }
}

// Tracks are spread across the street, so that those which share it don't hide each other.
fn lane_of(runners: [Runner], runner: Runner) -> Int {
  place = runners.count(other => other.start < runner.start)
  (2 * place + 1 - runners.size) * 20 / max(runners.size, 5)
}

// A runner's coat counts the drops as they land, and their number stays behind to compare.
pub view Runners(district: District, runners: [Runner], time: F64) {
  <g aria-hidden="true">
    for runner in runners {
      <g data-cell={runner.start} transform={move_to(district, runner.start)}>
        if time < runner.sets_off {
          <Person number={runner.soaking()} variety={runner.start} verdict={:met}/>
        } else {
          <g class="gone">
            <circle r="29" fill="hsl({hue(runner.start)} 85% 74%)"/>
            <Numeral number={runner.soaking()}/>
          </g>
        }
      </g>
    }
    for runner in runners if runner.is_running(time) {
      drops = runner.drops[runner.steps_at(time).0]
      (x, y) = position(district, runner, time)
      <g
        class="runner"
        data-from={runner.start}
        transform="translate({x.to_fixed(1)} {y.to_fixed(1)})"
      >
        if drops > 0 {
          <ellipse class="splash" key={drops} cy="38" rx="46" ry="15"/>
        }
        <g class="stride"><Person number={drops} variety={runner.start}/></g>
      </g>
    }
  </g>
}

fn position(district: District, runner: Runner, time: F64) -> (F64, F64) {
  (steps, part) = runner.steps_at(time)
  cells = [runner.start] + runner.route
  (x, y) = center(district, cells[steps])
  (next_x, next_y) = center(district, cells[min(steps + 1, runner.route.size)])
  (F64(x) + F64(next_x - x) * part, F64(y) + F64(next_y - y) * part)
}
