// The first half of a double click or tap can uncover the map or open a dialog, and the second half
// would then press something that hasn't been seen. Stet drops such a click if the browser calls it
// a double one, but the map paints as the pointer goes down, before the browser says.
import browser { Element, window }
import router

// The second half comes within this many milliseconds of the first's release.
const longest_gap = 500.0

// It lands within this many pixels of the first.
const mouse_drift = 10.0
const finger_drift = 30.0

// A new address brings new buttons.
type Surface = map | dialog | page(address: Text)

// `time` is when it was let go, or until then when it began.
data Press { surface: Surface, pointer: PointerEvent, time: F64 }

// The latest press that counted, and whether a stray one is under way.
var counted: Press? = none
var has_strayed = false

// Whether this press ends a double one that began off the map, and lands on another surface.
pub fn is_stray(pointer: PointerEvent) -> Bool {
  first = @counted else return false
  drift = if pointer.touch or pointer.pen { finger_drift } else { mouse_drift }
  first.surface != :map
    and pointer.time_stamp - first.time <= longest_gap
    and surface_under(pointer) != first.surface
    and distance(first.pointer, pointer) <= drift
}

// This and the next have to hear every press. Those in a dialog don't bubble up to the page.
pub fn note_press(pointer: PointerEvent) {
  @has_strayed = is_stray(pointer)
  if @has_strayed { return }
  @counted = Press { surface: surface_under(pointer), pointer, time: pointer.time_stamp }
}

pub fn note_release(pointer: PointerEvent) {
  if not @has_strayed and edit @counted is some(press) { press.time = pointer.time_stamp }
}

// No control hears the click that ends a stray press.
pub fn drop_stray_clicks() {
  window.on_click(click => drop_if_stray(click), capture: true)
}

fn drop_if_stray(click: browser.PointerEvent) {
  // A key or a screen reader clicks without pressing a pointer first.
  if not @has_strayed or click.detail == 0 { return }
  @has_strayed = false
  click.stop_propagation()
  click.prevent_default()
}

// A press round a dialog is on the dialog too.
fn surface_under(pointer: PointerEvent) -> Surface {
  target = browser.event_of(pointer.handle)?.target?.as<Element>()
  if target?.closest(".cells") is not none { return :map }
  if target?.closest("dialog") is not none { :dialog } else { :page(router.url) }
}

fn distance(from: PointerEvent, to: PointerEvent) -> F64 {
  (to.client_x - from.client_x).hypot(to.client_y - from.client_y)
}
