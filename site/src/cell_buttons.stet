// A clear button over each cell of the drawing, for the pointer, the keys and screen readers.
import browser
import ./double_press

const main_button = 0
const right_button = 2

pub data CellButton { label: Text, is_markable: Bool }
pub data Press { cell: Int, is_right_click: Bool = false }
pub data CellKey { cell: Int, pressed: KeyEvent }

// Each press is followed by any drags, and then by a release or a cancel. `on.key` hears the keys
// that are neither arrows nor the browser's shortcuts.
pub view CellButtons(
  side: Int,
  buttons: [CellButton],
  on.press: Press,
  on.drag_to: Int,
  on.release,
  on.cancel,
  on.key: CellKey,
) {
  // Tab stops only at this cell, and the arrows move it.
  var cursor = 0

  // The pointer that's painting. A second finger is ignored.
  var painter: Int? = none

  fn press(cell: Int, pointer: PointerEvent) {
    if @painter is some(id) and id != pointer.id { return }
    if pointer.button != main_button and pointer.button != right_button { return }
    if double_press.is_stray(pointer) { return }
    (@cursor, @painter) = (cell, pointer.id)
    on.press(Press { cell, is_right_click: pointer.button == right_button })
  }

  fn drag(pointer: PointerEvent) {
    // The page isn't told of a release that happens while another window has the pointer.
    if not is_held_down(pointer) { lift(pointer) }
    if @painter == pointer.id and cell_under(pointer, side) is some(cell) { on.drag_to(cell) }
  }

  fn lift(pointer: PointerEvent, is_canceled: Bool = false) {
    if @painter != pointer.id { return }
    @painter = none
    if is_canceled { on.cancel() } else { on.release() }
  }

  // A key or a screen reader clicks without pressing a pointer first.
  fn click(cell: Int, pointer: PointerEvent) {
    if pointer.click_count > 0 { return }
    on.press(Press { cell })
    on.release()
  }

  fn press_key(cell: Int, pressed: KeyEvent) {
    if pressed.ctrl or pressed.meta or pressed.alt { return }
    (down, across) = arrow_for(pressed.key) else return on.key(CellKey { cell, pressed })
    row = (cell / side + down).clamp(0, side - 1)
    column = (cell % side + across).clamp(0, side - 1)
    Window.focus("cell-{row * side + column}")
    pressed.prevent_default()
  }

  <div
    class="cells"
    role="group"
    aria-label="Map"
    style.--side={side}
    on.pointermove={drag(event)}
    on.pointerup={lift(event)}
    on.pointercancel={lift(event, is_canceled: true)}
    on.contextmenu.prevent={}
  >
    for cell, button in buttons key cell {
      // The empty handler keeps a drag's moves coming after it has left the map.
      <button
        id="cell-{cell}"
        class="plain"
        class.markable={button.is_markable}
        aria-label={button.label}
        tabindex={if cell == @cursor { 0 } else { -1 }}
        on.pointerdown={press(cell, event)}
        on.pointermove={}
        on.click={click(cell, event)}
        on.focus={@cursor = cell}
        on.keydown={press_key(cell, event)}
      ></button>
    }
  </div>
}

fn is_held_down(pointer: PointerEvent) -> Bool {
  browser.event_of(pointer.handle)?.as<browser.PointerEvent>()?.buttons != 0
}

fn cell_under(pointer: PointerEvent, side: Int) -> Int? {
  if not (0.0 <= pointer.x < pointer.width and 0.0 <= pointer.y < pointer.height) { return none }
  row = (pointer.y / pointer.height * F64(side)).floor().to_int_clamped(0, side - 1)
  column = (pointer.x / pointer.width * F64(side)).floor().to_int_clamped(0, side - 1)
  row * side + column
}

table arrow_for(key: Str) -> (Int, Int)? {
  "ArrowUp"    => (-1, 0)
  "ArrowDown"  => (1, 0)
  "ArrowLeft"  => (0, -1)
  "ArrowRight" => (0, 1)
  else         => none
}
