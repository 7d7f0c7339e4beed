// The rain behind the page. It's heavier in harder weather, and clears once everyone is aboard.
import ./dash_clock
import ./game
import ./screen

pub view Rain() {
  live weather = match screen.level {
    :lesson(_) | :homemade(_) => "drizzle"
    :district(it, _) => it.name
  }

  live is_over = game.is_ready and game.is_solved and not dash_clock.play.running

  <div class="rain" class.over={@is_over} data-weather={@weather}></div>
  <div class="sunset" class.shining={@is_over}></div>
}
