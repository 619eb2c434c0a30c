// The painting commands. One table feeds the buttons, their tooltips and the keys.
import widgets/shortcuts

import ./studio

pub table Command | label: Str | keys: Str     | hint: Str {
  mirror          | "Mirror"   | "m"           | "M"
  undo            | "Undo"     | "mod+z"       | "Ctrl/⌘ Z"
  redo            | "Redo"     | "mod+shift+z" | "Ctrl/⌘ Shift Z"
}

const bindings = Command.all.map(id => shortcuts.Command { id, label: id.label, keys: id.keys })

var listener = shortcuts.Listener()

pub fn press_key(event: KeyEvent) {
  if @listener.press(event, bindings) is some(command) { run(command) }
}

pub fn run(command: Command) {
  match command {
    :mirror => studio.toggle_mirror()
    :undo => studio.step_back()
    :redo => studio.step_forward()
  }
}
