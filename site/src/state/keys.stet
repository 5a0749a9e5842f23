// The keyboard's shortcuts.
import widgets/shortcuts { Command, Listener }
import ./commands as page_commands
import ./drive
import ./line_camera
import ./picking
import ./sheets
import ./tools

pub type Shortcut =
  | next
  | previous
  | select_shown
  | zoom
  | dismiss
  | find
  | back_out
  | undo
  | redo
  | help

pub const commands: List<Command<Shortcut>> = [
  Command { id: :next, label: "Next defect", keys: "n" },
  Command { id: :previous, label: "Previous defect", keys: "p" },
  Command { id: :select_shown, label: "Select what the line shows", keys: "s" },
  Command { id: :zoom, label: "Zoom to the selection", keys: "z" },
  Command { id: :dismiss, label: "Dismiss the selected bad sectors", keys: "delete" },
  Command { id: :find, label: "Find a sector", keys: "/" },
  Command { id: :back_out, label: "Put down a tool, or clear the selection", keys: "escape" },
  Command { id: :undo, label: "Undo", keys: "mod+z" },
  Command { id: :redo, label: "Redo", keys: "mod+shift+z" },
  Command { id: :help, label: "Help", keys: "?" },
]

var listener = Listener()

pub fn press(event: KeyEvent) {
  shortcut = @listener.press(event, commands) else return
  match shortcut {
    :next => picking.step(1)
    :previous => picking.step(-1)
    :select_shown => picking.set_pick(:range(line_camera.stretch.shown()))
    :zoom => picking.zoom_to_selection()
    :dismiss => page_commands.dismiss_selection()
    :find => Window.focus("find")
    :back_out => if tools.in_hand is none { picking.clear() } else { tools.put_down() }
    :undo => drive.undo()
    :redo => drive.redo()
    :help => sheets.open(:help)
  }
}
