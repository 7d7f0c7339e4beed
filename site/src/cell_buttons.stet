// A clear button over each cell of the drawing, for the pointer, the keys and screen readers.
import browser
import ./game
import ./marks { Mark }
import ./names { cell_name, person_name }

const main_button = 0
const right_button = 2

pub view CellButtons(...div) {
  // Tab stops only at this cell, and the arrows move it.
  var cursor = 0

  // The pointer that's painting. A second finger is ignored.
  var painter: Int? = none

  live side = game.district.side

  fn press(cell: Int, pointer: PointerEvent) {
    if @painter is some(id) and id != pointer.id { return }
    if pointer.button != main_button and pointer.button != right_button { return }
    (@cursor, @painter) = (cell, pointer.id)
    game.press(cell, uses_other_brush: pointer.button == right_button)
  }

  fn drag(pointer: PointerEvent) {
    // The page isn't told of a release that happens while another window has the pointer.
    if not is_held_down(pointer) { lift(pointer) }
    if @painter == pointer.id and cell_under(pointer, @side) is some(cell) { game.drag_to(cell) }
  }

  fn lift(pointer: PointerEvent, is_canceled: Bool = false) {
    if @painter != pointer.id { return }
    @painter = none
    if is_canceled { game.cancel_stroke() } else { game.release() }
  }

  // A key or a screen reader clicks without pressing a pointer first.
  fn click(cell: Int, pointer: PointerEvent) {
    if pointer.click_count > 0 { return }
    game.press(cell)
    game.release()
  }

  <div
    class="cells"
    role="group"
    aria-label="Map"
    style.--side={@side}
    on.pointermove={drag(event)}
    on.pointerup={lift(event)}
    on.pointercancel={lift(event, is_canceled: true)}
    on.contextmenu.prevent={}
    ...
  >
    for cell in game.district.cells() {
      // The empty handler keeps a drag's moves coming after it has left the map.
      <button
        id="cell-{cell}"
        class="plain"
        class.markable={game.district.lots[cell] == :paving and not game.is_solved}
        aria-label="{cell_name(game.district, cell)}: {describe(cell)}"
        tabindex={if cell == @cursor { 0 } else { -1 }}
        on.pointerdown={press(cell, event)}
        on.pointermove={}
        on.click={click(cell, event)}
        on.focus={@cursor = cell}
        on.keydown={press_key(cell, event)}
      ></button>
    }
  </div>
}

fn is_held_down(pointer: PointerEvent) -> Bool {
  browser.event_of(pointer.handle)?.as<browser.PointerEvent>()?.buttons != 0
}

fn cell_under(pointer: PointerEvent, side: Int) -> Int? {
  if not (0.0 <= pointer.x < pointer.width and 0.0 <= pointer.y < pointer.height) { return none }
  row = (pointer.y / pointer.height * F64(side)).floor().to_int_clamped(0, side - 1)
  column = (pointer.x / pointer.width * F64(side)).floor().to_int_clamped(0, side - 1)
  row * side + column
}

table arrow_for(key: Str) -> (Int, Int)? {
  "ArrowUp"    => (-1, 0)
  "ArrowDown"  => (1, 0)
  "ArrowLeft"  => (0, -1)
  "ArrowRight" => (0, 1)
  else         => none
}

table mark_for(key: Str) -> Mark? {
  "a" or "A"              => :awning
  "o" or "O"              => :open
  "Backspace" or "Delete" => :undecided
  else                    => none
}

fn press_key(cell: Int, pressed: KeyEvent) {
  if pressed.ctrl or pressed.meta or pressed.alt { return }
  district = game.district
  if arrow_for(pressed.key) is some((down, across)) {
    row = (district.row(cell) + down).clamp(0, district.side - 1)
    column = (district.column(cell) + across).clamp(0, district.side - 1)
    Window.focus("cell-{row * district.side + column}")
  } else {
    game.set_mark(cell, mark_for(pressed.key) else return)
  }

  pressed.prevent_default()
}

fn describe(cell: Int) -> Text {
  match game.district.lots[cell] {
    :paving => game.outlook.marks[cell].name
    :building => "building"
    :station => "station"
    :person(number) => {
      verdict = game.outlook.read_person(cell).verdict()
      "{person_name(game.district, cell)}, number {number}, {verdict.name}"
    }
  }
}
