// What a hint draws over the map.
import ./district { Street }
import ./forecast { Forecast }
import ./game
import ./geometry { cell_size, move_to }
import ./nudge { Nudge }
import ./scenery { Awning, Ground }
import ./trail { Trail, TrailDrops, TrailKind, TrailLine }

live trails: List<Trail> = match game.hint {
  some(:range(cell)) => range_trails(cell)
  some(:nudge(nudge, true)) if not nudge.shortcut.is_empty() => [shortcut_trail(nudge)]
  else => []
}

fn range_trails(cell: Int) -> List<Trail> {
  best = driest_trail(game.outlook.best, cell, :best)
  if game.outlook.best.awnings == game.outlook.worst.awnings { return [best] }
  [driest_trail(game.outlook.worst, cell, :worst), best]
}

fn driest_trail(forecast: Forecast, from: Int, kind: TrailKind) -> Trail {
  route = forecast.driest_route(from) else panic("someone is walled in")
  Trail { kind, cells: [from] + route, awnings: forecast.awnings }
}

fn shortcut_trail(nudge: Nudge) -> Trail {
  supposed =
    game.district.cells().map(cell => cell == nudge.cell or game.outlook.worst.awnings[cell])
  Trail { kind: :shortcut, cells: nudge.shortcut, awnings: supposed }
}

// This goes under the people.
pub view HintLayer() {
  hint = game.hint else return

  match hint {
    :range(cell) => <Spotlight cell={cell}/>
    :nudge(nudge, is_explained) => {
      if nudge.reason is some(:sign(sign)) { <StreetSpotlight street={sign.street}/> }
      if nudge.reason is some(:person(cell, _, _)) { <Spotlight cell={cell}/> }
      if is_explained { <Explanation nudge={nudge}/> }
    }
  }
  for trail in @trails { <TrailLine district={game.district} trail={trail}/> }
}

// This goes over them.
pub view HintDrops() {
  for trail in @trails { <TrailDrops district={game.district} trail={trail}/> }
}

// Rings the cell in question, and shows an awning there if that would make a shortcut.
view Explanation(nudge: Nudge) {
  <g transform={move_to(game.district, nudge.cell)} class="target">
    if not nudge.shortcut.is_empty() { <g opacity="0.5"><Awning/></g> }
    <Ground class="ring"/>
  </g>
}

view Spotlight(cell: Int) {
  <Ground class="spotlight" transform={move_to(game.district, cell)}/>
}

view StreetSpotlight(street: Street) {
  length = game.district.side * cell_size
  (x, y, width, height) = match street {
    :row(index) => (0, index * cell_size, length, cell_size)
    :column(index) => (index * cell_size, 0, cell_size, length)
  }

  <rect class="spotlight" x={x} y={y} width={width} height={height} rx="10"/>
}
