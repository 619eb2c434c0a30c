// What the mouse and the fingers do all over the page. A board needs it to tell a stroke from a
// part of some other gesture.

const double_click_ms = 500.0

// A finger that means to stay in one place can stray by this many pixels.
const wobble = 24.0

var last_click: PointerEvent? = none
var fingers = Set<Int>()

pub fn note_press(press: PointerEvent) {
  if press.touch { @fingers.add(press.id) }
}

pub fn note_lift(lift: PointerEvent) { @fingers.swap_remove(lift.id) }

// When the browser takes over, it takes every finger.
pub fn note_cancel() { @fingers.clear() }

pub fn note_click(click: PointerEvent) {
  note_lift(click)
  @last_click = click
}

// If a double click's first half closes a dialog or a menu, its second lands on what was behind.
pub fn repeats_click(press: PointerEvent) -> Bool {
  click = @last_click else return false
  press.time_stamp - click.time_stamp < double_click_ms and is_near(click, press)
}

// The pointer has left the place where it was pressed, and isn't one finger of a pinch.
pub fn is_drag(press: PointerEvent, move: PointerEvent) -> Bool {
  @fingers.size <= 1 and not is_near(press, move)
}

fn is_near(one: PointerEvent, other: PointerEvent) -> Bool {
  (one.client_x - other.client_x).hypot(one.client_y - other.client_y) < wobble
}
