// The grid never moves or changes size during a stroke.
import test_tabs { becomes_true, css, open_blank_tab, open_tab, wait }

import ../helpers {
  checkerboard, column_clues, count_filled, drag, open_design, open_with, pick, point_at, progress,
  row_clues, saved_picture,
}
import ../rules/design { Design }
import ../rules/grid { Grid }
import ../rules/random_pictures { speckled }
import ./hands { Hand, lift, on_cell, press, slide }

with test_tabs

test "the grid stays put while a stroke makes the longest clues" {
  set_time_limit(120s)
  tab = open_with(checkerboard.replace("#", "."))
  tab.resize(1366, 680)
  before = tab.bounding_box(css(".desk .bare"))
  for at in 0..25 by 2 {
    point_at(tab, 0, at)
    tab.pointer_down()
    point_at(tab, at, 0)
    expect tab.bounding_box(css(".desk .bare")) == before
    tab.pointer_up()
  }

  longest = "1 ".repeat(13) + "|"
  expect row_clues(tab).starts_with(longest) and column_clues(tab).starts_with(longest)
}

test "the grid stays put during a stroke, though the cards below it change" {
  tab = open_tab("/")
  tab.resize(390, 800)
  wait(1s)
  tab.scroll_by(css("html"), 0, 200)
  point_at(tab, 0, 14)
  before = tab.bounding_box("Your picture")
  tab.pointer_down()
  expect tab.is_visible("Trying every cell…") and tab.bounding_box("Your picture") == before
}

test "the grid stays put with the page scrolled to the foot of five pairs, each named in two lines" {
  set_time_limit(2m)
  half = speckled(13, 25, 3, percent: 42)
  tab = open_design(Design(Grid.filled_by(25, 25, (x, y) => half.rows[y][min(x, 24 - x)])))
  tab.resize(1366, 680)
  tab.click("Mirror")
  expect becomes_true(60s, () => tab.count(css(".pin")) == 10)
  tab.scroll_by(css("html"), 0, 1000)
  point_at(tab, 12, 24)
  before = tab.bounding_box("Your picture")
  tab.pointer_down()
  expect tab.is_visible("Trying every cell…") and tab.bounding_box("Your picture") == before
}

test "at the foot of the page, the grid stays put under the stroke that solves the puzzle" {
  set_time_limit(120s)
  (width, height, hand) =
    each((360, 640, Hand.finger), (390, 664, Hand.finger), (800, 600, Hand.mouse))
  tab = open_blank_tab()
  if hand == :finger { tab.add_touch_screen() }
  tab.visit("/")
  pick(tab, "Start from Spare key")
  key = saved_picture(tab)
  tab.click("Try it")
  wait(1s)
  for cell in key.cells_with(true) {
    if cell.y != 2 or cell.x < 12 { drag(tab, [(cell.x, cell.y)]) }
  }

  tab.resize(width, height)
  tab.scroll_by(css("html"), 0, 2000)
  wait(1s)
  before = tab.bounding_box(css(".surface"))
  press(tab, hand, on_cell(12, 2))
  for x in [13, 14] {
    slide(tab, hand, on_cell(x, 2))
    wait(100ms)
    expect tab.bounding_box(css(".surface")) == before
  }

  lift(tab, hand)
  expect progress(tab) == "Solved!" and count_filled(tab) == 31
  expect tab.bounding_box(css(".surface")) == before
}

// However the page is scrolled, a grid can only move if its place in the page changes, or the
// page's height does. These dabs pass through everything that the cards can say about the picture
// or a try.
test "no stroke moves the grid or changes the page's height, in a window of any shape" {
  set_time_limit(5m)
  (width, height) = each((280, 600), (360, 640), (800, 600), (1000, 400))
  tab = open_with("#. .#")
  tab.resize(width, height)
  (label, outcomes) = each(
    ("Paint", ["Nothing painted yet", "Ready to print", "4 cells undecided"]),
    ("Try it", ["Solved!", "2 of 4 lines match", "You found a second answer"]),
  )
  tab.click(label)
  tab.focus(css(".surface"))
  wait(1s)
  before = tab.bounding_boxes(css(".app, .surface"))
  var headings = Set<Text>()
  for keys in ["", "right down", "", "left up", "right", "left down"] {
    for key in keys.words() { tab.press(key) }
    for is_down in [true, false] {
      if is_down { tab.key_down("space") } else { tab.key_up("space") }
      wait(1s)
      expect tab.bounding_boxes(css(".app, .surface")) == before
    }

    headings.add(tab.texts(css("aside [role=status] h2")).join(""))
  }

  for outcome in outcomes { expect headings.has(outcome) }
}
