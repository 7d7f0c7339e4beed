// A clear button over each cell of the drawing, for the pointer, the keys and screen readers.
import browser
import ./crossing { Point, cells_crossed }
import ./double_press

const main_button = 0
const right_button = 2

pub data CellButton { label: Text, is_markable: Bool }
pub data Press { cell: Int, is_right_click: Bool = false }
pub data CellKey { cell: Int, pressed: KeyEvent }

// An event's position is measured on its handler's element, which is one cell's button or the map.
data Report { pointer: PointerEvent, button: Int? = none }

// Each press is followed by any drags, and then by a release or a cancel. A drag gives the cells
// that were passed, in order. `on.key` hears the keys that are neither arrows nor the browser's
// shortcuts.
pub view CellButtons(
  side: Int,
  buttons: [CellButton],
  on.press: Press,
  on.drag_over: List<Int>,
  on.release,
  on.cancel,
  on.key: CellKey,
) {
  // Tab stops only at this cell, and the arrows move it.
  var cursor = 0

  // The latest report of the pointer that's painting. A second finger is ignored.
  var painter: Report? = none

  fn press(cell: Int, pointer: PointerEvent) {
    if @painter is some(latest) and latest.pointer.id != pointer.id { return }
    if pointer.button != main_button and pointer.button != right_button { return }
    if double_press.is_stray(pointer) { return }
    (@cursor, @painter) = (cell, Report { pointer, button: cell })
    on.press(Press { cell, is_right_click: pointer.button == right_button })
  }

  fn drag(pointer: PointerEvent) {
    // The page isn't told of a release that happens while another window has the pointer.
    if not is_held_down(pointer) { lift(pointer) }
    follow(pointer)
  }

  fn follow(pointer: PointerEvent) {
    latest = copy @painter else return
    if latest.pointer.id != pointer.id { return }
    report = Report { pointer }
    @painter = report
    one_pixel = F64(side) / pointer.width
    on.drag_over(cells_crossed(side, latest.point(side), report.point(side), bevel: one_pixel))
  }

  // The map may have slid under a pointer that's still, and that's no drag.
  fn let_go(pointer: PointerEvent) {
    if @painter is some(latest) and has_moved(latest.pointer, pointer) { follow(pointer) }
    lift(pointer)
  }

  fn lift(pointer: PointerEvent, is_canceled: Bool = false) {
    if @painter?.pointer.id != pointer.id { return }
    @painter = none
    if is_canceled { on.cancel() } else { on.release() }
  }

  // A key or a screen reader clicks without pressing a pointer first.
  fn click(cell: Int, pointer: PointerEvent) {
    if pointer.click_count > 0 { return }
    on.press(Press { cell })
    on.release()
  }

  fn press_key(cell: Int, pressed: KeyEvent) {
    if pressed.ctrl or pressed.meta or pressed.alt { return }
    (down, across) = arrow_for(pressed.key) else return on.key(CellKey { cell, pressed })
    row = (cell / side + down).clamp(0, side - 1)
    column = (cell % side + across).clamp(0, side - 1)
    Window.focus("cell-{row * side + column}")
    pressed.prevent_default()
  }

  <div
    class="cells"
    role="group"
    aria-label="Map"
    style.--side={side}
    on.pointermove={drag(event)}
    on.pointerup={let_go(event)}
    on.pointercancel={lift(event, is_canceled: true)}
    on.contextmenu.prevent={}
  >
    for cell, button in buttons key cell {
      // The empty handler keeps a drag's moves coming after it has left the map.
      <button
        id="cell-{cell}"
        class="plain"
        class.markable={button.is_markable}
        aria-label={button.label}
        tabindex={if cell == @cursor { 0 } else { -1 }}
        on.pointerdown={press(cell, event)}
        on.pointermove={}
        on.click={click(cell, event)}
        on.focus={@cursor = cell}
        on.keydown={press_key(cell, event)}
      ></button>
    }
  </div>
}

fn is_held_down(pointer: PointerEvent) -> Bool {
  browser.event_of(pointer.handle)?.as<browser.PointerEvent>()?.buttons != 0
}

// The time is asked first, since a page test that reads a position has to run in Chromium.
fn has_moved(from: PointerEvent, to: PointerEvent) -> Bool {
  to.time_stamp > from.time_stamp and (to.client_x != from.client_x or to.client_y != from.client_y)
}

fn Report.point(self, side: Int) -> Point {
  (x, y) = (@pointer.x / @pointer.width, @pointer.y / @pointer.height)
  cell = @button else return Point { x: x * F64(side), y: y * F64(side) }
  Point { x: F64(cell % side) + x, y: F64(cell / side) + y }
}

table arrow_for(key: Str) -> (Int, Int)? {
  "ArrowUp"    => (-1, 0)
  "ArrowDown"  => (1, 0)
  "ArrowLeft"  => (0, -1)
  "ArrowRight" => (0, 1)
  else         => none
}
