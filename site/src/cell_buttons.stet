// A clear button over each cell of the drawing, for the pointer, the keys and screen readers.
import ./double_press
import ./drag_tracker { drag_tracker }

const main_mouse_button = 0
const right_mouse_button = 2

pub data CellButton { label: Text, is_markable: Bool }
pub data Press { cell: Int, is_right_click: Bool = false }
pub data CellKey { cell: Int, pressed: KeyEvent }

// Each press is followed by any drags, and then by a release or a cancel. A drag gives the cells
// that were passed, in order. `on.key` hears the keys that are neither arrows nor the browser's
// shortcuts.
pub view CellButtons(
  side: Int,
  buttons: [CellButton],
  on.press: Press,
  on.drag_over: List<Int>,
  on.release,
  on.cancel,
  on.key: CellKey,
) {
  // Tab stops only at this cell, and the arrows move it.
  var cursor = 0

  live drag = drag_tracker(
    side,
    on.drag_over: on.drag_over(value),
    on.release: on.release(),
    on.cancel: on.cancel(),
  )

  fn press(cell: Int, pointer: PointerEvent) {
    if pointer.button != main_mouse_button and pointer.button != right_mouse_button { return }
    if not @drag.can_begin(pointer) or double_press.is_stray(pointer) { return }
    @cursor = cell
    @drag.begin(cell, pointer)
    on.press(Press { cell, is_right_click: pointer.button == right_mouse_button })
  }

  // A key or a screen reader clicks without pressing a pointer first.
  fn click(cell: Int, pointer: PointerEvent) {
    if pointer.click_count > 0 { return }
    on.press(Press { cell })
    on.release()
  }

  fn press_key(cell: Int, pressed: KeyEvent) {
    if pressed.ctrl or pressed.meta or pressed.alt { return }
    (down, across) = arrow_for(pressed.key) else return on.key(CellKey { cell, pressed })
    row = (cell / side + down).clamp(0, side - 1)
    column = (cell % side + across).clamp(0, side - 1)
    Window.focus("cell-{row * side + column}")
    pressed.prevent_default()
  }

  <div
    class="cells"
    role="group"
    aria-label="Map"
    style.--side={side}
    on.pointermove={@drag.pointer_moved(event)}
    on.pointerup={@drag.pointer_released(event)}
    on.pointercancel={@drag.pointer_canceled(event)}
    on.contextmenu.prevent={}
  >
    for cell, button in buttons key cell {
      // The empty handler keeps a drag's moves coming after it has left the map.
      <button
        id="cell-{cell}"
        class="plain"
        class.markable={button.is_markable}
        aria-label={button.label}
        tabindex={if cell == @cursor { 0 } else { -1 }}
        on.pointerdown={press(cell, event)}
        on.pointermove={}
        on.click={click(cell, event)}
        on.focus={@cursor = cell}
        on.keydown={press_key(cell, event)}
      ></button>
    }
  </div>
}

table arrow_for(key: Str) -> (Int, Int)? {
  "ArrowUp"    => (-1, 0)
  "ArrowDown"  => (1, 0)
  "ArrowLeft"  => (0, -1)
  "ArrowRight" => (0, 1)
  else         => none
}
