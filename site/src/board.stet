import ./cell_buttons { CellButtons }
import ./dash_clock
import ./dash_layer { Runners, Tracks }
import ./game
import ./geometry { cell_size, far_margin, margin }
import ./hint_layer { HintDrops, HintLayer }
import ./map { Crowd, Initials, Signs, Stations, Tiles }
import ./train { Train, train_height }

pub view Board() {
  live span = game.district.side * cell_size
  live width = margin + @span + far_margin
  live aboard = game.runners.filter(runner => runner.arrives() <= dash_clock.time)

  <div class="board">
    <svg
      viewBox="{-margin} {-margin} {@width} {@width + train_height}"
      role="group"
      aria-label="Street signs"
    >
      <rect class="curb" x="-4" y="-4" width={@span + 8} height={@span + 8} rx="14"/>
      <Initials side={game.district.side}/>
      <Signs outlook={game.outlook}/>
      <g class="tiles" class.dimmed={game.is_solved}><Tiles outlook={game.outlook}/></g>
      <g transform="translate(0 {@span + far_margin})">
        <Train track_length={@span} seats={game.district.people().size} passengers={@aboard}/>
      </g>
      if game.hint is none {
        <Tracks district={game.district} runners={game.runners} time={dash_clock.time}/>
      }
      <HintLayer/>
      <Stations district={game.district}/>
      if game.is_solved {
        <Runners district={game.district} runners={game.runners} time={dash_clock.time}/>
      } else {
        <Crowd outlook={game.outlook}/>
      }
      <HintDrops/>
    </svg>
    <CellButtons
      class="over-cells"
      style.width="{percent(@span, @width)}%"
      style.margin="{percent(margin, @width)}%"
    />
  </div>
}

fn percent(part: Int, whole: Int) -> F64 { 100.0 * F64(part) / F64(whole) }
