import test_tabs { css, open_tab, role }

import ../helpers {
  cells_in, choose_tool, column_clues, drag, open_with, row_clues, start_blank, verdict,
}

with test_tabs

test "a cleared picture isn't called ready" {
  tab = open_tab("/")
  start_blank(tab, 3, 2)
  expect row_clues(tab) == "0 | 0" and column_clues(tab) == "0 | 0 | 0"
  expect verdict(tab) == "Nothing painted yet"
  choose_tool(tab, "Invert")
  expect row_clues(tab) == "3 | 3" and verdict(tab) == "Ready to print"
  expect tab.texts(css(".verdict .difficulty")) == ["★☆☆☆ Gentle"]
  expect tab.is_visible("1 round of reasoning")
}

test "Undo brings back what a smaller size cropped" {
  tab = open_tab("/")
  before = cells_in(tab, ".surface .ink")
  tab.type("Height", "3")
  expect row_clues(tab) == "1 11 | 1 9 2 | 1 9 1"
  tab.click("Undo")
  expect cells_in(tab, ".surface .ink") == before and tab.value("Height") == "15"
}

// The browser picks an option at each key, so typing "19" chooses 10 on the way.
test "typing a width of 19 crops one column from a picture that's 20 wide" {
  tab = open_with("#################### ##................##")
  tab.type(role(:field, "Width"), "10")
  tab.type(role(:field, "Width"), "19")
  expect row_clues(tab) == "19 | 1 2"
}

test "the picture moves the way that each tool says" {
  tab = open_tab("/")
  start_blank(tab, 3, 3)
  drag(tab, [(0, 0)])
  for (tool, cell) in [
    ("Move right", "1,0"), ("Move down", "1,1"), ("Move left", "0,1"), ("Move up", "0,0"),
  ] {
    choose_tool(tab, tool)
    expect cells_in(tab, ".surface .ink") == cell
  }
}

test "the bucket fills an area, and its reflection when the mirror is on" {
  tab = open_tab("/")
  start_blank(tab, 5, 2)
  tab.press("m")
  drag(tab, [(1, 0), (1, 1)])
  tab.press("b")
  drag(tab, [(0, 0), (2, 0)])
  expect column_clues(tab) == "2 | 2 | 0 | 2 | 2"
  tab.press("m")
  drag(tab, [(4, 1)])
  expect column_clues(tab) == "2 | 2 | 0 | 0 | 0"
}

test "typing in the name or in the menu doesn't run a shortcut" {
  tab = open_tab("/")
  tab.press_in("Picture's name", "i")
  tab.click("More tools")
  tab.press("m")
  tab.press("escape")
  expect tab.is_disabled("Undo") and tab.attribute("Mirror", "aria-pressed") == "false"
}
