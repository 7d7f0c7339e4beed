import icons { Icon }
import ./double_press { GuardedDialog }

// A dialog with a title and a button to close it.
pub view Modal(title: Str, children: view(), on.close) {
  <GuardedDialog class="modal" aria-label={title} on.close={on.close()}>
    <div class="stack">
      <div class="row">
        <h2>{title}</h2>
        <button class="ghost icon end" aria-label="Close" on.click={on.close()}>
          <Icon name={icons.x}/>
        </button>
      </div>
      children()
    </div>
  </GuardedDialog>
}
