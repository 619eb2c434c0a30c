// The painting commands. One table feeds the buttons, their tooltips and the keys.
import widgets/shortcuts

import ../rules/design { Design }
import ../rules/edits { inverted }
import ../rules/picture { blank }
import ./studio

pub table Command | label: Str   | keys: Str     | hint: Str {
  pen             | "Pen"        | "p"           | "P"
  bucket          | "Bucket"     | "b"           | "B"
  give            | "Give"       | "g"           | "G"
  mirror          | "Mirror"     | "m"           | "M"
  undo            | "Undo"       | "mod+z"       | "Ctrl/⌘ Z"
  redo            | "Redo"       | "mod+shift+z" | "Ctrl/⌘ Shift Z"
  move_left       | "Move left"  | "a"           | "A"
  move_right      | "Move right" | "d"           | "D"
  move_up         | "Move up"    | "w"           | "W"
  move_down       | "Move down"  | "s"           | "S"
  invert          | "Invert"     | "i"           | "I"
  clear           | "Clear"      | ""            | ""
}

const bindings = Command.all.map(id => shortcuts.Command { id, label: id.label, keys: id.keys })

var listener = shortcuts.Listener()

pub fn for_key(event: KeyEvent) -> Command? { @listener.press(event, bindings) }

pub fn run(command: Command) {
  match command {
    :pen => studio.choose_tool(:pen)
    :bucket => studio.choose_tool(:bucket)
    :give => studio.choose_tool(:give)
    :mirror => studio.toggle_mirror()
    :undo => studio.step_back()
    :redo => studio.step_forward()
    :move_left => studio.change(design => design.shifted(-1, 0))
    :move_right => studio.change(design => design.shifted(1, 0))
    :move_up => studio.change(design => design.shifted(0, -1))
    :move_down => studio.change(design => design.shifted(0, 1))
    :invert => studio.change(design => design.with_picture(inverted(design.picture)))
    :clear => studio.change(design => Design(blank(design.picture.width, design.picture.height)))
  }
}
