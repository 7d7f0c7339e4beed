import ./cell_buttons { CellButton, CellButtons }
import ./dash_clock
import ./dash_layer { Runners, Tracks }
import ./frame { Frame }
import ./game
import ./hint_layer { HintDrops, HintLayer }
import ./map { Crowd, Signs, Stations, Tiles }
import ./marks { Mark }
import ./names { cell_name, person_name }

pub view Board() {
  live aboard = game.runners.filter(runner => runner.arrives() <= dash_clock.time)

  <Frame
    side={game.district.side}
    seats={game.district.people().size}
    passengers={@aboard}
    role="group"
    aria-label="Street signs"
  >
    view controls() { <Controls/> }
    <Signs outlook={game.outlook}/>
    <g class="tiles" class.dimmed={game.is_solved}>
      <Tiles district={game.district} marks={game.outlook.marks}/>
    </g>
    if game.hint is none {
      <Tracks district={game.district} runners={game.runners} time={dash_clock.time}/>
    }
    <HintLayer/>
    <Stations district={game.district}/>
    if game.is_solved {
      <Runners district={game.district} runners={game.runners} time={dash_clock.time}/>
    } else {
      <Crowd outlook={game.outlook}/>
    }
    <HintDrops/>
  </Frame>
}

view Controls() {
  <CellButtons
    side={game.district.side}
    buttons={game.district.cells().map(cell => button_for(cell))}
    on.press={game.press(value.cell, uses_other_brush: value.is_right_click)}
    on.drag_over={game.drag_over(value)}
    on.release={game.release()}
    on.cancel={game.cancel_stroke()}
    on.key={
      game.set_mark(value.cell, mark_for(value.pressed.key) else return)
      value.pressed.prevent_default()
    }
  />
}

table mark_for(key: Str) -> Mark? {
  "a" or "A"              => :awning
  "o" or "O"              => :open
  "Backspace" or "Delete" => :undecided
  else                    => none
}

fn button_for(cell: Int) -> CellButton {
  CellButton {
    label: "{cell_name(game.district, cell)}: {describe(cell)}",
    is_markable: game.district.lots[cell] == :paving and not game.is_solved,
  }
}

fn describe(cell: Int) -> Text {
  match game.district.lots[cell] {
    :paving => game.outlook.marks[cell].name
    :building => "building"
    :station => "station"
    :person(number) => {
      verdict = game.outlook.read_person(cell).verdict()
      "{person_name(game.district, cell)}, number {number}, {verdict.name}"
    }
  }
}
