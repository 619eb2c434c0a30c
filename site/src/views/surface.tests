// A board tells a stroke from a pinch, and from the second half of a double click.
import test_tabs { BrowserTab, css, open_tab, wait }

import ../helpers { cells_in, ink, open_with, saved_picture }
import ../rules/picture { to_text }
import ./hands { Hand, Spot, lift, press }

with test_tabs

// The point is measured from the window's corner.
fn dab(tab: BrowserTab, hand: Hand, target: Str, x: F64, y: F64) {
  box = tab.bounding_box(target)
  press(tab, hand, Spot { target, x: x - box.x, y: y - box.y })
  lift(tab, hand)
}

fn point_over_grid(tab: BrowserTab, control: Str) -> (F64, F64) {
  (box, cells) = (tab.bounding_box(control), tab.bounding_box(css(".surface .bare")))
  expect box.overlaps(cells)
  (max(box.x, cells.x) + 8.0, max(box.y, cells.y) + 8.0)
}

test "a double click or tap on what covers the grid paints nothing, but a later press does" {
  set_time_limit(120s)
  (height, opener, control) = each(
    (15, "Pictures", "Start from Night owl"),
    (4, "Pictures", "Open Test card"),
    (4, "More tools", "Invert"),
    (4, "More tools", "Clear"),
  )
  hand = each(Hand.mouse, Hand.finger)
  tab = open_with("############### ".repeat(height))
  tab.click(opener)
  wait(1s)
  (x, y) = point_over_grid(tab, control)
  dab(tab, hand, control, x, y)
  chosen = to_text(saved_picture(tab))

  // A hand never comes down in quite the same place.
  wait(200ms)
  dab(tab, hand, css(".paper"), x + if hand == :finger { 10.0 } else { 1.0 }, y)
  expect to_text(saved_picture(tab)) == chosen

  wait(1s)
  dab(tab, hand, css(".paper"), x, y)
  expect to_text(saved_picture(tab)) != chosen
}

test "quick presses on the grid itself all paint" {
  set_time_limit(120s)
  hand = each(Hand.mouse, Hand.finger)
  tab = open_with((".".repeat(25) + " ").repeat(25))
  cells = tab.bounding_box(css(".surface .bare"))
  side = cells.width / 25.0
  for x in 0..3 {
    dab(tab, hand, css(".paper"), cells.x + (F64(x) + 0.5) * side, cells.y + side / 2.0)
    wait(200ms)
  }

  expect to_text(saved_picture(tab))[0] == "###" + ".".repeat(22)
}

test "pinching to zoom leaves the picture alone" {
  tab = open_with("..... ..... ..#.. ..... .....")
  tab.finger_down("Your picture", 30.0, 30.0)
  tab.finger_down("Your picture", 70.0, 70.0, finger: 2)
  tab.finger_move("Your picture", 95.0, 95.0, finger: 2)
  tab.finger_up()
  tab.finger_up(finger: 2)
  expect ink(tab) == "2,2"
}

test "wherever a pinch begins, and with any tool, it leaves the cells and their history alone" {
  set_time_limit(120s)
  tool = each("Pen", "Bucket", "Give", "Try it")
  tab = open_with("..... .###. .###. .###. .....")
  tab.press("i")
  tab.click("Undo")
  tab.click(tool)
  before = (ink(tab), saved_picture(tab))

  on_ink = (css(".surface"), 39.0, 39.0)
  on_blank = (css(".surface"), 90.0, 90.0)
  off_board = (css(".desk footer"), 400.0, 10.0)
  (first, second) = each((on_ink, on_blank), (on_blank, off_board), (off_board, on_ink))
  tab.finger_down(first.0, first.1, first.2)
  tab.finger_move(first.0, first.1 + 2.0, first.2 + 2.0)
  tab.finger_down(second.0, second.1, second.2, finger: 2)
  tab.finger_move(css(".surface"), -30.0, -30.0, finger: if first == off_board { 2 } else { 1 })
  tab.finger_up()
  tab.finger_up(finger: 2)
  expect (ink(tab), saved_picture(tab)) == before
  expect tab.is_disabled("Undo") and (tool == "Try it" or tab.is_enabled("Redo"))

  // One finger still draws afterward, even if a call then interrupts it.
  tab.finger_down(css(".surface"), 10.0, 10.0)
  tab.finger_move(css(".surface"), 90.0, 10.0)
  tab.cancel_touch()
  drawn = if tool == "Give" { ".surface .given-dots" } else { ".surface .ink" }
  expect cells_in(tab, drawn).starts_with("0,0 1,0 2,0 3,0 4,0")
}

test "a double click on a sample doesn't paint on it" {
  tab = open_tab("/")
  tab.click("Pictures")
  tab.double_click("Start from Night owl")
  expect tab.value("Picture's name") == "Night owl"
  expect tab.is_disabled("Undo")
}
