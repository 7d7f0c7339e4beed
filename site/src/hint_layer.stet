// What a hint draws over the map.
import ./district { Street }
import ./forecast { Forecast }
import ./game
import ./geometry { cell_size, move_to }
import ./nudge { Nudge }
import ./scenery { Awning, Ground }
import ./trail { Trail, TrailKind }

pub view HintLayer() {
  hint = game.hint else return

  match hint {
    :range(cell) => <RangeTrails cell={cell}/>
    :nudge(nudge, is_explained) => {
      if nudge.reason is some(:sign(sign)) { <StreetSpotlight street={sign.street}/> }
      if nudge.reason is some(:person(cell, _, _)) { <Spotlight cell={cell}/> }
      if is_explained { <Explanation nudge={nudge}/> }
    }
  }
}

view RangeTrails(cell: Int) {
  <Spotlight cell={cell}/>
  if game.outlook.best.awnings != game.outlook.worst.awnings {
    <DriestTrail forecast={game.outlook.worst} from={cell} kind={:worst}/>
  }
  <DriestTrail forecast={game.outlook.best} from={cell} kind={:best}/>
}

view DriestTrail(forecast: Forecast, from: Int, kind: TrailKind) {
  route = forecast.driest_route(from) else panic("someone is walled in")

  <Trail
    district={forecast.district}
    awnings={forecast.awnings}
    cells={[from] + route}
    kind={kind}
  />
}

// Rings the cell in question. If an awning there would make a shortcut, it shows both.
view Explanation(nudge: Nudge) {
  <g transform={move_to(game.district, nudge.cell)} class="target">
    if not nudge.shortcut.is_empty() { <g opacity="0.5"><Awning/></g> }
    <Ground class="ring"/>
  </g>
  if nudge.shortcut.is_empty() { return }

  supposed =
    game.district.cells().map(cell => cell == nudge.cell or game.outlook.worst.awnings[cell])

  <Trail district={game.district} awnings={supposed} cells={nudge.shortcut} kind={:shortcut}/>
}

view Spotlight(cell: Int) {
  <Ground class="spotlight" transform={move_to(game.district, cell)}/>
}

view StreetSpotlight(street: Street) {
  length = game.district.side * cell_size
  (x, y, width, height) = match street {
    :row(index) => (0, index * cell_size, length, cell_size)
    :column(index) => (index * cell_size, 0, cell_size, length)
  }

  <rect class="spotlight" x={x} y={y} width={width} height={height} rx="10"/>
}
