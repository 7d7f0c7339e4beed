// The keys that work anywhere on the page. Those for one cell are in cell_buttons.stet.
import widgets/shortcuts { Command }
import ./game
import ./maker
import ./screen

pub type Action = undo | redo | swap_brush | nudge | close_hint

pub const all: List<Command<Action>> = [
  Command { id: Action.undo, label: "Undo", keys: "mod+z" },
  Command { id: Action.redo, label: "Redo", keys: "mod+shift+z" },
  Command { id: Action.swap_brush, label: "Swap Awning and Open", keys: "s" },
  Command { id: Action.nudge, label: "Nudge", keys: "n" },
  Command { id: Action.close_hint, label: "Close the hint", keys: "escape" },
]

pub const while_making = all.filter(command => command.id is :undo | :redo)

pub fn run(chosen: Action, is_repeat: Bool) {
  match chosen {
    :undo => if screen.is_making { maker.undo() } else { game.undo() }
    :redo => if screen.is_making { maker.redo() } else { game.redo() }
    // A held key would give the whole puzzle away. Stet already presses a button only once.
    :nudge => if not is_repeat { game.nudge_further() }
    :close_hint => game.close_hint()
    :swap_brush => game.choose_brush(game.brush.other())
  }
}
