// The keys that work anywhere on the page. Those for one cell are in cell_buttons.stet.
import widgets/shortcuts { Command }
import ./game

pub type Action = undo | redo | swap_brush

pub const all: List<Command<Action>> = [
  Command { id: Action.undo, label: "Undo", keys: "mod+z" },
  Command { id: Action.redo, label: "Redo", keys: "mod+shift+z" },
  Command { id: Action.swap_brush, label: "Swap Awning and Open", keys: "s" },
]

pub fn run(chosen: Action) {
  match chosen {
    :undo => game.undo()
    :redo => game.redo()
    :swap_brush => game.choose_brush(game.brush.other())
  }
}
