// The first half of a double click or tap can uncover the map or open a dialog, and the second half
// would then press something that hasn't been seen. Stet drops such a click if the browser calls it
// a double one, but the map paints as the pointer goes down, before the browser says.
//
// The two views here hear every press, and drop the click that ends a stray one. Anything that acts
// sooner than a click, as only the map does, asks `is_stray`.
import browser { Element, window }
import router
import widgets/dialog { Dialog }

// The second half comes within this many milliseconds of the first's release.
const longest_gap = 500.0

// It lands within this many pixels of the first.
const mouse_drift = 10.0
const finger_drift = 30.0

// A new address brings new buttons.
type Surface = map | dialog | page(address: Text)

// Any press may turn out to be one. `time` is when it was let go, or until then when it began.
data FirstHalf { surface: Surface, pointer: PointerEvent, time: F64 }

// The latest press that counted, and whether a stray one is under way.
var counted: FirstHalf? = none
var has_strayed = false

// The page's outermost element.
pub view GuardedPage(children: view(), ...div) {
  <div
    on.mount={window.on_click(click => drop_if_stray(click), capture: true)}
    on.pointerdown={note_press(event)}
    on.pointerup={note_release(event)}
    ...
  >
    children()
  </div>
}

// A dialog needs its own guard, since its presses don't bubble up to the page.
pub view GuardedDialog(on.close, children: view(), ...Dialog) {
  <Dialog
    on.close={on.close()}
    on.pointerdown={note_press(event)}
    on.pointerup={note_release(event)}
    ...
  >
    children()
  </Dialog>
}

// Whether this press ends a double one that began off the map, and lands on another surface.
pub fn is_stray(pointer: PointerEvent) -> Bool {
  first = @counted else return false
  drift = if pointer.touch or pointer.pen { finger_drift } else { mouse_drift }
  first.surface != :map
    and pointer.time_stamp - first.time <= longest_gap
    and surface_under(pointer) != first.surface
    and distance(first.pointer, pointer) <= drift
}

fn note_press(pointer: PointerEvent) {
  @has_strayed = is_stray(pointer)
  if @has_strayed { return }
  @counted = FirstHalf { surface: surface_under(pointer), pointer, time: pointer.time_stamp }
}

fn note_release(pointer: PointerEvent) {
  if not @has_strayed and edit @counted is some(first) { first.time = pointer.time_stamp }
}

fn drop_if_stray(click: browser.PointerEvent) {
  // A key or a screen reader clicks without pressing a pointer first.
  if not @has_strayed or click.detail == 0 { return }
  @has_strayed = false
  click.stop_propagation()
  click.prevent_default()
}

// A press round a dialog is on the dialog too.
fn surface_under(pointer: PointerEvent) -> Surface {
  target = browser.event_of(pointer.handle)?.target?.as<Element>()
  if target?.closest(".cells") is not none { return :map }
  if target?.closest("dialog") is not none { :dialog } else { :page(router.url) }
}

fn distance(from: PointerEvent, to: PointerEvent) -> F64 {
  (to.client_x - from.client_x).hypot(to.client_y - from.client_y)
}
