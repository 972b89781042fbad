// The keyboard's shortcuts.
import widgets/shortcuts { Command, Listener }
import ./drags
import ./game

pub type Shortcut =
  | add
  | fork
  | switch_sides
  | heal
  | undo
  | redo
  | back_to_solved
  | hint
  | guide
  | cancel

pub const commands: List<Command<Shortcut>> = [
  Command { id: :add, label: "Add a cut", keys: "c" },
  Command { id: :fork, label: "Fork or straighten the cut", keys: "f" },
  Command { id: :switch_sides, label: "Cut from the other side", keys: "s" },
  Command { id: :heal, label: "Heal the cut", keys: "backspace" },
  Command { id: :undo, label: "Undo", keys: "mod+z" },
  Command { id: :redo, label: "Redo", keys: "mod+shift+z" },
  Command { id: :back_to_solved, label: "Back to solved", keys: "b" },
  Command { id: :hint, label: "Show a hint", keys: "h" },
  Command { id: :guide, label: "Turn the guide on or off", keys: "g" },
  Command { id: :cancel, label: "Call off a drag", keys: "escape" },
]

var listener = Listener()

pub fn press(event: KeyEvent) {
  shortcut = @listener.press(event, commands) else return
  match shortcut {
    :add => game.add_spare_cut()
    :fork => game.change_selected(:toggle_fork)
    :switch_sides => game.change_selected(:switch_sides)
    :heal => game.change_selected(:heal)
    :undo => game.undo()
    :redo => game.redo()
    :back_to_solved => game.back_to_solved()
    :hint => game.next_hint()
    :guide => game.toggle_guide()
    :cancel => drags.call_off()
  }
}
