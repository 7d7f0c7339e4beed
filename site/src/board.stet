import ./cell_buttons { CellButtons }
import ./game
import ./geometry { cell_size, margin }
import ./hint_layer { HintLayer }
import ./map { Crowd, Signs, Tiles }

pub view Board() {
  live span = game.district.side * cell_size
  live width = margin + @span

  <div class="board">
    <svg viewBox="{-margin} {-margin} {@width} {@width}" role="group" aria-label="Street signs">
      <rect class="curb" x="-4" y="-4" width={@span + 8} height={@span + 8} rx="14"/>
      <Signs outlook={game.outlook}/>
      <Tiles outlook={game.outlook}/>
      <HintLayer/>
      <Crowd outlook={game.outlook}/>
    </svg>
    <CellButtons
      class="over-cells"
      style.width="{percent(@span, @width)}%"
      style.margin-top="{percent(margin, @width)}%"
    />
  </div>
}

fn percent(part: Int, whole: Int) -> F64 { 100.0 * F64(part) / F64(whole) }
