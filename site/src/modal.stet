import icons { Icon }
import widgets/dialog
import ./double_press

// A dialog with a title and a button to close it.
pub view Modal(title: Str, children: view(), on.close) {
  <dialog.Dialog
    class="modal"
    aria-label={title}
    on.close={on.close()}
    on.pointerdown={double_press.note_press(event)}
    on.pointerup={double_press.note_release(event)}
  >
    <div class="stack">
      <div class="row">
        <h2>{title}</h2>
        <button class="ghost icon end" aria-label="Close" on.click={on.close()}>
          <Icon name={icons.x}/>
        </button>
      </div>
      children()
    </div>
  </dialog.Dialog>
}
