// The tools above the picture.
import icons { Icon }

import ../state/commands { Command }
import ../state/studio

pub view Toolbar() {
  <div class="toolbar">
    <Tool command={:mirror} aria-pressed={studio.is_mirrored}>
      <Icon name={icons.flip_horizontal_2}/>
    </Tool>
    <Tool command={:undo} disabled={not studio.can_undo}><Icon name={icons.undo_2}/></Tool>
    <Tool command={:redo} disabled={not studio.can_redo}><Icon name={icons.redo_2}/></Tool>
  </div>
}

view Tool(command: Command, children: view(), ...button) {
  <button
    class="icon ghost"
    aria-label={command.label}
    data-tip={command.label}
    data-tip-keys={command.hint}
    on.click={commands.run(command)}
    ...
  >
    children()
  </button>
}
