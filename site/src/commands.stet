// The keyboard's shortcuts.
import widgets/shortcuts { Command }
import ./errands
import ./views/paintbox { Implement }
import ./views/stick_panel

pub type Action = use_tool(Implement) | show_gaps | undo | redo

pub const commands: List<Command<Action>> = [
  Command { id: :use_tool(:dog(:fill)), label: "Fill", keys: "f" },
  Command { id: :use_tool(:dog(:share)), label: "Share", keys: "s" },
  Command { id: :use_tool(:dog(:wipe)), label: "Wipe", keys: "w" },
  Command { id: :use_tool(:fence), label: "Fence", keys: "e" },
  Command { id: :show_gaps, label: "Show or hide the gaps", keys: "g" },
  Command { id: :undo, label: "Undo", keys: "mod+z" },
  Command { id: :redo, label: "Redo", keys: "mod+shift+z" },
]

var listener = shortcuts.Listener()

pub fn press(event: KeyEvent) {
  pressed = @listener.press(event, commands) else return
  match pressed {
    :use_tool(tool) => paintbox.pick_tool(tool)
    :show_gaps => stick_panel.toggle_gaps()
    :undo => errands.run(:undo)
    :redo => errands.run(:redo)
  }
}
