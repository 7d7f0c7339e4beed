// Follows the pointer that's painting the map, from its press until its drag is over.
import browser
import ./crossing { Point, cells_crossed }

// An event's position is measured from the corner of its handler's element.
type Origin = cell(Int) | map
data Report { pointer: PointerEvent, origin: Origin }

// `on.drag_over` gives the cells that were passed, in order. Then comes a release or a cancel.
pub helper drag_tracker(side: Int, on.drag_over: List<Int>, on.release, on.cancel) {
  // Where the painting pointer was last reported. It's none between drags.
  var latest: Report? = none

  // A second finger is ignored.
  pub fn can_begin(pointer: PointerEvent) -> Bool { @latest is none or is_painting(pointer) }

  // This takes an event from the cell's own button. The next three take theirs from the whole map.
  pub fn begin(cell: Int, pointer: PointerEvent) {
    @latest = Report { pointer, origin: :cell(cell) }
  }

  pub fn pointer_moved(pointer: PointerEvent) {
    if not is_painting(pointer) { return }

    // The page isn't told of a release that happens while another window has the pointer.
    if is_held_down(pointer) { paint_line_to(pointer) } else { release() }
  }

  pub fn pointer_released(pointer: PointerEvent) {
    if not is_painting(pointer) { return }

    // The map may have slid under a pointer that's still, and that's no drag.
    if @latest is some(from) and has_moved(from.pointer, pointer) { paint_line_to(pointer) }
    release()
  }

  pub fn pointer_canceled(pointer: PointerEvent) {
    if not is_painting(pointer) { return }
    @latest = none
    on.cancel()
  }

  fn is_painting(pointer: PointerEvent) -> Bool { @latest?.pointer.id == pointer.id }

  fn paint_line_to(pointer: PointerEvent) {
    from = copy @latest else return
    to = Report { pointer, origin: :map }
    @latest = to
    one_pixel = F64(side) / pointer.width
    on.drag_over(cells_crossed(side, from.point(side), to.point(side), bevel: one_pixel))
  }

  fn release() {
    @latest = none
    on.release()
  }
}

fn is_held_down(pointer: PointerEvent) -> Bool {
  browser.event_of(pointer.handle)?.as<browser.PointerEvent>()?.buttons != 0
}

// The time is asked first, since a page test that reads a position has to run in Chromium.
fn has_moved(from: PointerEvent, to: PointerEvent) -> Bool {
  to.time_stamp > from.time_stamp and (to.client_x != from.client_x or to.client_y != from.client_y)
}

fn Report.point(self, side: Int) -> Point {
  (x, y) = (@pointer.x / @pointer.width, @pointer.y / @pointer.height)
  match @origin {
    :cell(cell) => Point { x: F64(cell % side) + x, y: F64(cell / side) + y }
    :map => Point { x: x * F64(side), y: y * F64(side) }
  }
}
