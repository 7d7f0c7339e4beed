// What a hint draws over the map.
import ./game
import ./geometry { move_to }
import ./scenery { Ground }
import ./trail { Trail }

pub view HintLayer() {
  if game.hint is some(:range(cell)) { <RangeTrails cell={cell}/> }
}

view RangeTrails(cell: Int) {
  <Spotlight cell={cell}/>
  if game.outlook.best.awnings == game.outlook.worst.awnings {
    <Trail forecast={game.outlook.best} from={cell} kind={:only}/>
  } else {
    <Trail forecast={game.outlook.worst} from={cell} kind={:worst}/>
    <Trail forecast={game.outlook.best} from={cell} kind={:best}/>
  }
}

view Spotlight(cell: Int) {
  <Ground class="spotlight" transform={move_to(game.district, cell)}/>
}
