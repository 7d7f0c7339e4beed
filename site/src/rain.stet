// The rain behind the page. It's heavier in harder weather, and stops when the map is solved.
import ./game

pub view Rain() {
  live weather = match game.level {
    :lesson(_) => "drizzle"
    :district(it, _) => it.name
  }

  <div class="rain" class.over={game.is_ready and game.is_solved} data-weather={@weather}></div>
}
