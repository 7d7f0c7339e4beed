// Routes, as they're drawn over the map.
import ./district { District }
import ./geometry { center, move_to }

// Trails keep to one side of the street, so that they pass by each other, and their drops by
// people's numbers and badges.
pub table TrailKind | offset: Int {
  best              | -34
  worst             | 34
  shortcut          | -34
}

// A route through `cells`, and the awnings that it supposes.
pub data Trail { key kind: TrailKind, cells: List<Int>, awnings: List<Bool> }

pub view TrailLine(district: District, trail: Trail) {
  <Lane class="trail" kind={trail.kind}>
    <polyline class="casing" points={points(district, trail.cells)}/>
    <polyline class="line" points={points(district, trail.cells)}/>
  </Lane>
}

// A numbered drop on each open cell after the first.
pub view TrailDrops(district: District, trail: Trail) {
  wet = trail.cells[1..].filter(cell => district.rain_on(cell, trail.awnings) > 0)

  <Lane kind={trail.kind}>
    for index, cell in wet key cell {
      <g class="drop" transform={move_to(district, cell)}>
        <path d="M0-22C6-13 15-6 15 3A15 14 0 0 1-15 3C-15-6-6-13 0-22z"/>
        <text y="1">{index + 1}</text>
      </g>
    }
  </Lane>
}

view Lane(kind: TrailKind, children: view(), ...g) {
  <g
    data-kind={kind.name}
    transform="translate({kind.offset} {kind.offset})"
    aria-hidden="true"
    ...
  >
    children()
  </g>
}

pub fn points(district: District, cells: [Int]) -> Text {
  cells.map(cell => center(district, cell)).map(((x, y)) => "{x},{y}").join(" ")
}
