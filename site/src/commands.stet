// The keyboard shortcuts.
import widgets/shortcuts { Command }
import ./board/dragging
import ./board/viewport
import ./workspace

pub type Action = undo | redo | delete | cancel | show_all

pub const commands: List<Command<Action>> = [
  Command { id: :undo, label: "Undo", keys: "mod+z" },
  Command { id: :redo, label: "Redo", keys: "mod+shift+z" },
  Command { id: :delete, label: "Delete the selected stage or wire", keys: "delete" },
  Command { id: :cancel, label: "Cancel a drag, or deselect", keys: "escape" },
  Command { id: :show_all, label: "Show everything", keys: "f" },
]

// A Mac's Delete key is a Backspace.
const aliases: List<Command<Action>> = [Command { id: :delete, label: "Delete", keys: "backspace" }]

var listener = shortcuts.Listener()

pub fn press(event: KeyEvent) {
  match @listener.press(event, commands + aliases) else return {
    :undo => workspace.undo_change()
    :redo => workspace.redo_change()
    :delete => workspace.delete_selection()
    :cancel => if dragging.is_active { dragging.cancel() } else { workspace.select(none) }
    :show_all => viewport.show_all()
  }
}
