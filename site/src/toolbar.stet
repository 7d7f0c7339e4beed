// A puzzle's brushes, and its Undo, Redo and Start over.
import ./game
import ./round { Brush }
import ./scenery { Awning, Puddle }
import ./tool_buttons { BrushButton, HistoryButtons }

pub view Toolbar() {
  <div class="toolbar">
    <div class="brushes" role="group" aria-label="What a click marks first">
      <MarkBrush brush={:awning} label="Awning"><Awning/></MarkBrush>
      <MarkBrush brush={:open} label="Open"><Puddle/></MarkBrush>
    </div>
    <HistoryButtons
      can_undo={game.current.can_undo()}
      can_redo={game.current.can_redo()}
      is_blank={game.current.is_blank()}
      on.undo={game.undo()}
      on.redo={game.redo()}
      on.start_over={game.start_over()}
    />
  </div>
}

view MarkBrush(brush: Brush, label: Str, children: view()) {
  <BrushButton label={label} aria-pressed={game.brush == brush} on.click={game.choose_brush(brush)}>
    children()
  </BrushButton>
}
