import test_tabs { css, open_tab }

import ../helpers {
  column_clues, drag, ink, open_with, point_at, row_clues, run_from_menu, start_blank, verdict,
}
import ./hands { lift, on_cell, press }

with test_tabs

test "a cleared picture isn't called ready" {
  tab = open_tab("/")
  start_blank(tab, 3, 2)
  expect row_clues(tab) == "0 | 0" and column_clues(tab) == "0 | 0 | 0"
  expect verdict(tab) == "Nothing painted yet"
  run_from_menu(tab, "Invert")
  expect row_clues(tab) == "3 | 3" and verdict(tab) == "Ready to print"
  expect tab.texts(css(".verdict .difficulty")) == ["★☆☆☆ Gentle"]
  expect tab.is_visible("1 round of reasoning")
}

test "the picture moves the way that each tool says" {
  tab = open_tab("/")
  start_blank(tab, 3, 3)
  drag(tab, [(0, 0)])
  for (tool, cell) in [
    ("Move right", "1,0"), ("Move down", "1,1"), ("Move left", "0,1"), ("Move up", "0,0"),
  ] {
    run_from_menu(tab, tool)
    expect ink(tab) == cell
  }
}

test "the bucket fills an area, and its reflection when the mirror is on" {
  tab = open_tab("/")
  start_blank(tab, 5, 2)
  tab.press("m")
  drag(tab, [(1, 0), (1, 1)])
  tab.press("b")
  drag(tab, [(0, 0), (2, 0)])
  expect column_clues(tab) == "2 | 2 | 0 | 2 | 2"
  tab.press("m")
  drag(tab, [(4, 1)])
  expect column_clues(tab) == "2 | 2 | 0 | 0 | 0"
}

test "a stroke that goes on after a spell with the bucket cuts no corner" {
  set_time_limit(120s)
  tab = open_with("..... ".repeat(5))
  press(tab, :mouse, on_cell(0, 0))
  tab.press("b")
  for (x, y) in [(4, 0), (4, 3)] { point_at(tab, x, y) }
  tab.press("p")
  point_at(tab, 4, 4)
  lift(tab, :mouse)
  expect ink(tab) == "0,0 4,4"
}

test "typing in the name or in the menu doesn't run a shortcut" {
  tab = open_tab("/")
  tab.press_in("Picture's name", "i")
  tab.click("More tools")
  tab.press("m")
  tab.press("escape")
  expect tab.is_disabled("Undo") and tab.attribute("Mirror", "aria-pressed") == "false"
}
