// The draft's map, with its awnings showing.
import ./cell_buttons { CellButton, CellButtons }
import ./draft { Plot }
import ./frame { Frame }
import ./geometry { move_to }
import ./judging
import ./maker
import ./map { Stations, Tiles }
import ./marks { Mark }
import ./names { cell_name, person_name }
import ./person { Person }
import ./sign_places { SignButtons, SignPlaces }

pub view DraftBoard() {
  live marks = maker.draft.plots.map(plot => if plot == :awning { Mark.awning } else { Mark.open })

  // The train has a window even before there's anyone to sit at it.
  <Frame
    side={maker.draft.side}
    seats={max(maker.draft.count(:person), 1)}
    passengers={[]}
    aria-hidden="true"
  >
    view controls() { <Controls key={maker.draft.side}/> }
    <SignPlaces/>
    <Tiles district={maker.plan} marks={@marks}/>
    <Stations district={maker.plan}/>
    for cell in judging.ringed_cells {
      <g class="unclear" data-cell={cell} transform={move_to(maker.plan, cell)}>
        <circle class="casing" r="36"/>
        <circle class="ring" r="36"/>
      </g>
    }
    <g class="crowd">
      for cell in maker.plan.people() {
        <g data-cell={cell} transform={move_to(maker.plan, cell)}>
          <Person number={maker.numbers[cell]} variety={cell}/>
        </g>
      }
    </g>
  </Frame>
}

view Controls() {
  <SignButtons axis={:row}/>
  <SignButtons axis={:column}/>
  <CellButtons
    side={maker.draft.side}
    buttons={maker.plan.cells().map(cell => button_for(cell))}
    on.press={maker.press(value.cell, if value.is_right_click { :open } else { maker.brush })}
    on.drag_over={maker.drag_over(value)}
    on.release={maker.release()}
    on.cancel={maker.cancel_stroke()}
    on.key={
      maker.press(value.cell, plot_for(value.pressed.key) else return)
      maker.release()
      value.pressed.prevent_default()
    }
  />
}

table plot_for(key: Str) -> Plot? {
  "a" or "A"                            => :awning
  "o" or "O" or "Backspace" or "Delete" => :open
  "b" or "B"                            => :building
  "p" or "P"                            => :person
  "s" or "S"                            => :station
  else                                  => none
}

fn button_for(cell: Int) -> CellButton {
  CellButton {
    label: "{cell_name(maker.plan, cell)}: {describe(cell)}",
    is_markable: maker.draft.plots[cell] != :station,
  }
}

fn describe(cell: Int) -> Text {
  plot = maker.draft.plots[cell]
  if judging.ringed_cells.has(cell) { return "{plot.name}, can't be worked out" }
  if plot != :person { return plot.name }

  name = person_name(maker.plan, cell)
  if maker.numbers[cell] is some(number) { "{name}, number {number}" } else { "{name}, walled in" }
}
