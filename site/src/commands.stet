// The keyboard's shortcuts.
import widgets/shortcuts { Command }
import ./errands
import ./rules/scribble { Tool }
import ./views/paintbox
import ./views/stick_panel

pub type Action = use_tool(Tool) | show_gaps | undo | redo

pub const commands: List<Command<Action>> = [
  Command { id: :use_tool(:fill), label: "Fill", keys: "f" },
  Command { id: :use_tool(:share), label: "Share", keys: "s" },
  Command { id: :use_tool(:wipe), label: "Wipe", keys: "w" },
  Command { id: :show_gaps, label: "Show or hide the gaps", keys: "g" },
  Command { id: :undo, label: "Undo", keys: "mod+z" },
  Command { id: :redo, label: "Redo", keys: "mod+shift+z" },
]

var listener = shortcuts.Listener()

pub fn press(event: KeyEvent) {
  pressed = @listener.press(event, commands) else return
  match pressed {
    :use_tool(tool) => paintbox.pick_tool(tool)
    :show_gaps => stick_panel.toggle_gaps()
    :undo => errands.run(:undo)
    :redo => errands.run(:redo)
  }
}
