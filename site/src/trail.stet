// Routes, as they're drawn over the map.
import ./district { District }
import ./geometry { center, move_to }

// Trails keep to one side of the street, so that they pass by people and by each other.
pub table TrailKind | offset: Int {
  best              | -30
  worst             | 30
  shortcut          | -30
}

// A line through `cells`, with a numbered drop on each open one after the first.
pub view Trail(district: District, awnings: [Bool], cells: [Int], kind: TrailKind) {
  <g
    class="trail"
    data-kind={kind.name}
    transform="translate({kind.offset} {kind.offset})"
    aria-hidden="true"
  >
    <polyline class="casing" points={points(district, cells)}/>
    <polyline class="line" points={points(district, cells)}/>
    for index, cell in cells[1..].filter(it => district.rain_on(it, awnings) > 0) key cell {
      <g class="drop" transform={move_to(district, cell)}>
        <path d="M0-22C6-13 15-6 15 3A15 14 0 0 1-15 3C-15-6-6-13 0-22z"/>
        <text y="1">{index + 1}</text>
      </g>
    }
  </g>
}

pub fn points(district: District, cells: [Int]) -> Text {
  cells.map(cell => center(district, cell)).map(((x, y)) => "{x},{y}").join(" ")
}
