// The tools above the picture.
import icons { Icon }
import widgets/menus { Menu, MenuItem }
import widgets/shortcuts { KeyCaps }

import ../rules/grid { Side, longest_side, shortest_side }
import ../state/commands { Command }
import ../state/studio

pub view Toolbar() {
  <div class="toolbar">
    <Tool command={:pen} aria-pressed={studio.tool == :pen}><Icon name={icons.pencil}/></Tool>
    <Tool command={:bucket} aria-pressed={studio.tool == :bucket}>
      <Icon name={icons.paint_bucket}/>
    </Tool>
    <Tool command={:give} aria-pressed={studio.tool == :give}><Icon name={icons.gift}/></Tool>
    <span class="divider"></span>
    <Tool command={:mirror} aria-pressed={studio.is_mirrored}>
      <Icon name={icons.square_split_horizontal}/>
    </Tool>
    <span class="divider"></span>
    <Tool command={:undo} disabled={not studio.can_undo}><Icon name={icons.undo_2}/></Tool>
    <Tool command={:redo} disabled={not studio.can_redo}><Icon name={icons.redo_2}/></Tool>
    <Menu class="icon ghost" aria-label="More tools" data-tip="More tools">
      view label() { <Icon name={icons.ellipsis}/> }
      for command in [Command.move_left, :move_right, :move_up, :move_down, :invert, :clear] {
        <MenuItem on.click={commands.run(command)}>
          {command.label}
          if not command.keys.is_empty() {
            <span class="end wide-only" aria-hidden="true"><KeyCaps keys={command.keys}/></span>
          }
        </MenuItem>
      }
    </Menu>
    <label class="plain-view">
      <input
        type="checkbox"
        role="switch"
        checked={studio.is_plain_view}
        on.change={studio.set_plain_view(checked)}
      />
      "Plain view"
    </label>
    <input
      class="name"
      aria-label="Picture's name"
      placeholder="Untitled"
      maxlength="60"
      value={studio.open_entry.name}
      on.input={studio.rename(value)}
    />
    <div class="size">
      <SideField
        label="Width"
        side={studio.current.design.picture.width}
        on.change={studio.resize(value, studio.current.design.picture.height)}
      />
      "×"
      <SideField
        label="Height"
        side={studio.current.design.picture.height}
        on.change={studio.resize(studio.current.design.picture.width, value)}
      />
    </div>
  </div>
}

view Tool(command: Command, children: view(), ...button) {
  <button
    class="icon ghost"
    aria-label={command.label}
    data-tip={command.label}
    data-tip-keys={command.hint}
    on.click={commands.run(command)}
    ...
  >
    children()
  </button>
}

view SideField(label: Str, side: Side, on.change: Side) {
  <select aria-label={label} data-tip={label} value={side} on.change={on.change(value)}>
    for choice in shortest_side..=longest_side { <option value={choice}>{choice}</option> }
  </select>
}
