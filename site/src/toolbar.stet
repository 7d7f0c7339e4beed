import icons { Icon }
import ./game
import ./round { Brush }
import ./scenery { Awning, Puddle }

pub view Toolbar() {
  <div class="toolbar">
    <div class="brushes" role="group" aria-label="What a click marks first">
      <BrushButton brush={:awning} label="Awning"><Awning/></BrushButton>
      <BrushButton brush={:open} label="Open"><Puddle/></BrushButton>
    </div>
    <div class="history">
      <button
        class="ghost icon"
        aria-label="Undo"
        data-tip="Undo"
        disabled={not game.current.can_undo()}
        on.click={game.undo()}
      >
        <Icon name={icons.undo_2}/>
      </button>
      <button
        class="ghost icon"
        aria-label="Redo"
        data-tip="Redo"
        disabled={not game.current.can_redo()}
        on.click={game.redo()}
      >
        <Icon name={icons.redo_2}/>
      </button>
      <button
        class="ghost icon"
        aria-label="Start over"
        data-tip="Start over"
        disabled={game.current.is_blank()}
        on.click={game.start_over()}
      >
        <Icon name={icons.trash_2}/>
      </button>
    </div>
  </div>
}

view BrushButton(brush: Brush, label: Str, children: view()) {
  <button aria-pressed={game.brush == brush} on.click={game.choose_brush(brush)}>
    <svg viewBox="-50 -50 100 100" aria-hidden="true">children()</svg>
    {label}
  </button>
}
