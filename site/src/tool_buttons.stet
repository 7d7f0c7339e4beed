// The buttons that a puzzle and the draft both have.
import icons { Icon }

pub view BrushButton(label: Str, children: view(), ...button) {
  <button class="brush" ...>
    <svg viewBox="-50 -50 100 100" aria-hidden="true">children()</svg>
    {label}
  </button>
}

pub view HistoryButtons(
  can_undo: Bool,
  can_redo: Bool,
  is_blank: Bool,
  on.undo,
  on.redo,
  on.start_over,
) {
  <div class="history">
    <button
      class="ghost icon"
      aria-label="Undo"
      data-tip="Undo"
      disabled={not can_undo}
      on.click={on.undo()}
    >
      <Icon name={icons.undo_2}/>
    </button>
    <button
      class="ghost icon"
      aria-label="Redo"
      data-tip="Redo"
      disabled={not can_redo}
      on.click={on.redo()}
    >
      <Icon name={icons.redo_2}/>
    </button>
    <button
      class="ghost icon"
      aria-label="Start over"
      data-tip="Start over"
      disabled={is_blank}
      on.click={on.start_over()}
    >
      <Icon name={icons.trash_2}/>
    </button>
  </div>
}
