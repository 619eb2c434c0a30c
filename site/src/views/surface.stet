// A board that can be drawn on with a mouse, a finger or the keyboard.
import ../rules/design { Design }
import ../rules/drawing { Frame, column_band, row_band, squares }
import ../rules/grid { Cell }
import ../rules/picture { Clues }
import ../state/gestures
import ./board { Bands, Board }

// `is_secondary` is for the right mouse button, or a press with Shift held.
pub data Press { cell: Cell, is_secondary: Bool }

type Holder = nobody | keys | pointer(press: PointerEvent)

const right_button = 2

table arrow_step(key: Str) -> (Int, Int)? {
  "ArrowLeft"  => (-1, 0)
  "ArrowRight" => (1, 0)
  "ArrowUp"    => (0, -1)
  "ArrowDown"  => (0, 1)
  else         => none
}

// `design` is what's drawn so far. A press is always on the grid, but a drag may leave it. It ends
// in `on.release`, or in `on.abandon` if it turns out not to be a stroke.
pub view Surface(
  label: Str,
  frame: Frame,
  clues: Clues,
  design: Design,
  on.press: Press,
  on.move: Cell,
  on.release,
  on.abandon,
  children: view(),
) {
  var cursor = Cell { x: 0, y: 0 }
  var is_pointed_at = false

  // Only what began a stroke can go on with it, so a resting palm or a nudged mouse draws nothing.
  var holder = Holder.nobody
  var has_dragged = false

  live shown_cursor = design.picture.nearest(@cursor)

  fn cell_under(event: PointerEvent) -> Cell {
    frame.cell_at(event.x / event.width, event.y / event.height)
  }

  fn is_held_by(event: PointerEvent) -> Bool { @holder is :pointer(press) and press.id == event.id }

  fn is_open_to(event: PointerEvent) -> Bool { @holder is :nobody or is_held_by(event) }

  fn press_pointer(event: PointerEvent) {
    cell = cell_under(event)
    if not is_open_to(event) or not design.picture.has(cell) { return }
    if event.button != 0 and event.button != right_button { return }
    if gestures.repeats_click(event) { return }
    (@holder, @has_dragged, @cursor) = (:pointer(event), false, cell)
    on.press(Press { cell, is_secondary: event.button == right_button or event.shift })
  }

  fn move_pointer(event: PointerEvent) {
    if not is_open_to(event) { return }
    if @holder is :pointer(press) and gestures.is_drag(press, event) { @has_dragged = true }
    cell = cell_under(event)
    @is_pointed_at = design.picture.has(cell)
    if cell == @cursor { return }
    @cursor = cell
    if is_held_by(event) { on.move(cell) }
  }

  fn lift_pointer(event: PointerEvent) {
    // The page mustn't note this as a click, since two quick presses here are both meant.
    event.stop_propagation()
    gestures.note_lift(event)
    if is_held_by(event) { release() }
  }

  // The browser has taken over. A pinch has to leave no mark, but an interrupted drag is kept.
  fn cancel_pointer(event: PointerEvent) {
    if not is_held_by(event) { return }
    @holder = :nobody
    if @has_dragged { on.release() } else { on.abandon() }
  }

  fn release() {
    @holder = :nobody
    on.release()
  }

  // Holding Space is like holding the mouse button.
  fn press_key(event: KeyEvent) {
    if event.ctrl or event.meta or event.alt { return }
    if event.key == " " {
      event.prevent_default()
      if event.repeat or @holder is :pointer(_) { return }
      @holder = :keys
      on.press(Press { cell: @shown_cursor, is_secondary: event.shift })
    } else if arrow_step(event.key) is some((across, down)) {
      event.prevent_default()
      if @holder is :pointer(_) { return }
      @cursor = design.picture.nearest(@shown_cursor.moved(across, down))
      if @holder is :keys { on.move(@cursor) }
    }
  }

  <div class="paper">
    <Board
      frame={frame}
      class="surface"
      class.pointed-at={@is_pointed_at}
      role="application"
      aria-label={label}
      tabindex="0"
      on.pointerdown={press_pointer(event)}
      on.pointermove={move_pointer(event)}
      on.pointerup={lift_pointer(event)}
      on.pointercancel={cancel_pointer(event)}
      on.pointerleave={@is_pointed_at = false}
      on.contextmenu={event.prevent_default()}
      on.keydown={press_key(event)}
      on.keyup={if event.key == " " and @holder is :keys { release() }}
      on.blur={release()}
    >
      <Bands frame={frame} clues={clues}/>
      <path
        class="crosshair"
        d={row_band(frame, @shown_cursor.y) + column_band(frame, @shown_cursor.x)}
      />
      children()
      <path class="cursor" d={squares([@shown_cursor])}/>
    </Board>
    <p class="sr-only" aria-live={if @is_pointed_at { "off" } else { "polite" }}>
      "{@shown_cursor.name()}, {if design.picture.at(@shown_cursor) { "filled" } else { "not filled" }}"
      if design.is_given(@shown_cursor) { ", given" }
    </p>
  </div>
}
