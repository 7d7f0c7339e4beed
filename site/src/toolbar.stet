import icons { Icon }
import ./game
import ./round { Brush }
import ./scenery { Awning, Puddle }

pub view Toolbar() {
  <div class="toolbar">
    <div class="brushes" role="group" aria-label="What a click marks first">
      <MarkBrush brush={:awning} label="Awning"><Awning/></MarkBrush>
      <MarkBrush brush={:open} label="Open"><Puddle/></MarkBrush>
    </div>
    <HistoryButtons
      can_undo={game.current.can_undo()}
      can_redo={game.current.can_redo()}
      is_blank={game.current.is_blank()}
      on.undo={game.undo()}
      on.redo={game.redo()}
      on.start_over={game.start_over()}
    />
  </div>
}

view MarkBrush(brush: Brush, label: Str, children: view()) {
  <BrushButton label={label} aria-pressed={game.brush == brush} on.click={game.choose_brush(brush)}>
    children()
  </BrushButton>
}

pub view BrushButton(label: Str, children: view(), ...button) {
  <button class="brush" ...>
    <svg viewBox="-50 -50 100 100" aria-hidden="true">children()</svg>
    {label}
  </button>
}

pub view HistoryButtons(
  can_undo: Bool,
  can_redo: Bool,
  is_blank: Bool,
  on.undo,
  on.redo,
  on.start_over,
) {
  <div class="history">
    <button
      class="ghost icon"
      aria-label="Undo"
      data-tip="Undo"
      disabled={not can_undo}
      on.click={on.undo()}
    >
      <Icon name={icons.undo_2}/>
    </button>
    <button
      class="ghost icon"
      aria-label="Redo"
      data-tip="Redo"
      disabled={not can_redo}
      on.click={on.redo()}
    >
      <Icon name={icons.redo_2}/>
    </button>
    <button
      class="ghost icon"
      aria-label="Start over"
      data-tip="Start over"
      disabled={is_blank}
      on.click={on.start_over()}
    >
      <Icon name={icons.trash_2}/>
    </button>
  </div>
}
