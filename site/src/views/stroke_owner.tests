// A stroke marks only the cells that its own finger, mouse or keys went over.
import random
import test_tabs { BrowserTab, css, open_tab }

import ../helpers { cells_in, drag, ink, open_with, point_at, row_clues }
import ../rules/grid { Cell, Grid }
import ../rules/picture { blank }
import ./hands { Hand, lift, on_cell, press, slide }

with test_tabs

const side = 9

table Step | key: Str | x: Int | y: Int {
  left     | "left"   | -1     | 0
  right    | "right"  | 1      | 0
  up       | "up"     | 0      | -1
  down     | "down"   | 0      | 1
}

fn move(tab: BrowserTab, hand: Hand, step: Step, to: Cell) {
  if hand == :keys { tab.press(step.key) } else { slide(tab, hand, on_cell(to.x, to.y)) }
}

test "whatever another hand does meanwhile, a stroke marks just its own cells" {
  set_time_limit(5m)
  (owner, seed) = (each(Hand.mouse, Hand.finger, Hand.keys), each(0..3))
  var dice = random.new(seed)
  tab = open_with((".".repeat(side) + " ").repeat(side))
  mode = ["Pen", "Mirror", "Try it"][seed]
  tab.click(mode)

  grid = blank(side, side)
  var cell = Cell { x: 3, y: 4 }, passed: List<Cell> = [cell]
  point_at(tab, cell.x, cell.y)
  tab.focus(css(".surface"))
  press(tab, owner, on_cell(cell.x, cell.y))
  for turn in 0..8 {
    other = Hand.all.filter(hand => hand != owner)[turn % 2]
    stray = Cell { x: dice.below(side), y: dice.below(side) }
    is_pressed = other == :finger or dice.below(2) == 0
    if is_pressed { press(tab, other, on_cell(stray.x, stray.y)) }
    move(tab, other, Step.all[dice.below(4)], stray)
    if is_pressed { lift(tab, other) }

    step = Step.all[dice.below(4)]
    cell = grid.nearest(cell.moved(step.x, step.y))
    move(tab, owner, step, cell)
    passed.push(cell)
  }

  lift(tab, owner)
  if mode == "Mirror" { passed += passed.map(own => grid.opposite(own)) }
  expected = Grid.filled_by(side, side, (x, y) => passed.has(Cell { x, y })).cells_with(true)
  expect ink(tab) == expected.map(it => "{it.x},{it.y}").join(" ")
  tab.click("Undo")
  expect ink(tab) == ""
}

test "nudging the mouse adds nothing to a stroke that the keyboard began" {
  set_time_limit(120s)
  tool = each("Pen", "Give", "Try it")
  drawn = if tool == "Give" { ".surface .given-dots" } else { ".surface .ink" }
  tab = open_tab("/")
  tab.click("New")
  tab.click(tool)
  point_at(tab, 11, 11)
  tab.focus(css(".surface"))
  for key in ["left", "up"] {
    for _ in 0..11 { tab.press(key) }
  }

  tab.key_down("space")
  tab.press("right")
  tab.point_at(css(".surface"), 231.0, 230.0)
  tab.press("right")
  tab.key_up("space")
  expect cells_in(tab, drawn) == "0,0 1,0 2,0"
  tab.click("Undo")
  expect cells_in(tab, drawn) == "" and tab.is_disabled("Undo")
}

test "a second finger is ignored, and an interrupted stroke is kept" {
  tab = open_tab("/")
  tab.finger_down("Your picture", 10.0, 10.0)
  tab.finger_move("Your picture", 30.0, 10.0)
  tab.finger_down("Your picture", 250.0, 10.0, finger: 2)
  tab.cancel_touch()
  expect row_clues(tab).starts_with("2 1 1 |") and tab.is_enabled("Undo")
  drag(tab, [(14, 0)])
  expect row_clues(tab).starts_with("2 1 1 1 |")
}
