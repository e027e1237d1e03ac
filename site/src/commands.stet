// The keyboard shortcuts.
import widgets/shortcuts { Command }
import ./board/dragging
import ./board/viewport
import ./workspace

pub type Action = undo | redo | delete | cancel | show_all

const page_commands: List<Command<Action>> = [
  Command { id: :undo, label: "Undo", keys: "mod+z" },
  Command { id: :redo, label: "Redo", keys: "mod+shift+z" },
  Command { id: :cancel, label: "Cancel a drag, or deselect", keys: "escape" },
  Command { id: :show_all, label: "Show everything", keys: "f" },
]

// Anywhere else, such a key seems to be meant for the menu or the row that has the focus.
const board_commands: List<Command<Action>> = [
  Command { id: :delete, label: "Delete the selected stage or wire, on the board", keys: "delete" },
]

pub const commands: List<Command<Action>> = page_commands + board_commands

// A Mac's Delete key is a Backspace.
const aliases: List<Command<Action>> = [Command { id: :delete, label: "Delete", keys: "backspace" }]

var listener = shortcuts.Listener()

pub fn press(event: KeyEvent) { run(@listener.press(event, page_commands) else return) }

pub fn press_on_board(event: KeyEvent) {
  run(@listener.press(event, board_commands + aliases) else return)
}

fn run(chosen: Action) {
  match chosen {
    :undo => workspace.undo_change()
    :redo => workspace.redo_change()
    :delete => workspace.delete_selection()
    :cancel => if dragging.is_active { dragging.cancel() } else { workspace.select(none) }
    :show_all => viewport.show_all()
  }
}
