// Routes, as they're drawn over the map.
import ./district { District }
import ./forecast { Forecast }
import ./geometry { center, move_to }

// The best and the worst are drawn a little apart, so that both show where they share a street.
pub table TrailKind | offset: Int {
  best              | -30
  worst             | 30
  only              | -30
}

// A driest route under this forecast, with a drop on each open cell that it enters.
pub view Trail(forecast: Forecast, from: Int, kind: TrailKind) {
  district = forecast.district
  route = forecast.driest_route(from) else return

  <g
    class="trail"
    data-kind={kind.name}
    transform="translate({kind.offset} {kind.offset})"
    aria-hidden="true"
  >
    <polyline class="casing" points={points(district, [from] + route)}/>
    <polyline class="line" points={points(district, [from] + route)}/>
    for index, cell in route.filter(it => district.rain_on(it, forecast.awnings) > 0) key cell {
      <g class="drop" transform={move_to(district, cell)}>
        <path d="M0-22C6-13 15-6 15 3A15 14 0 0 1-15 3C-15-6-6-13 0-22z"/>
        <text y="1">{index + 1}</text>
      </g>
    }
  </g>
}

pub fn points(district: District, cells: [Int]) -> Text {
  cells.map(cell => center(district, cell)).map(((x, y)) => "{x},{y}").join(" ")
}
