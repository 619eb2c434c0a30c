import test_tabs { css, open_tab }

import ../helpers {
  column_clues, drag, ink, open_with, row_clues, run_from_menu, saved_picture, set_height,
  set_width, start_blank, verdict,
}
import ../rules/edits { resized }
import ../rules/model { speckled }
import ../rules/picture { to_text }

with test_tabs

test "a cleared picture isn't called ready" {
  tab = open_tab("/")
  start_blank(tab, 3, 2)
  expect row_clues(tab) == "0 | 0" and column_clues(tab) == "0 | 0 | 0"
  expect verdict(tab) == "Nothing painted yet"
  run_from_menu(tab, "Invert")
  expect row_clues(tab) == "3 | 3" and verdict(tab) == "Ready to print"
  expect tab.texts(css(".verdict .difficulty")) == ["★☆☆☆ Gentle"]
  expect tab.is_visible("1 round of reasoning")
}

test "Undo brings back what a smaller size cropped" {
  tab = open_tab("/")
  before = ink(tab)
  set_height(tab, 3)
  expect row_clues(tab) == "1 11 | 1 9 2 | 1 9 1"
  tab.click("Undo")
  expect ink(tab) == before and tab.value("Height") == "15"
}

// The browser picks an option at each key, so typing "19" chooses 10 on the way.
test "typing a width of 19 crops one column from a picture that's 20 wide" {
  tab = open_with("#################### ##................##")
  set_width(tab, 10)
  set_width(tab, 19)
  expect row_clues(tab) == "19 | 1 2"
}

type Step = width(Side) | height(Side) | invert | move | undo | redo | start_another
type Steps = List<Step> where 6 <= it.size <= 12

test "a size gives the same picture, whichever sizes were passed on the way" (
  seed: u32,
  steps: Steps,
) {
  set_time_limit(120s)
  var before_resizing = speckled(12, 12, seed, percent: 80)
  tab = open_with(to_text(before_resizing).join(" "))
  for step in steps {
    before_step = saved_picture(tab)
    var width = before_step.width, height = before_step.height
    match step {
      :width(side) => width = side
      :height(side) => height = side
      :invert => tab.press_in("Your picture", "i")
      :move => tab.press_in("Your picture", "d")
      :undo => tab.press_in("Your picture", "ctrl+z")
      :redo => tab.press_in("Your picture", "ctrl+shift+z")
      :start_another => tab.click("New")
    }

    if step is :width(_) | :height(_) {
      set_width(tab, width)
      set_height(tab, height)
      expect to_text(saved_picture(tab)) == to_text(resized(before_resizing, width, height))
    } else if step == :start_another or saved_picture(tab) != before_step {
      before_resizing = saved_picture(tab)
    }
  }
}

test "the picture moves the way that each tool says" {
  tab = open_tab("/")
  start_blank(tab, 3, 3)
  drag(tab, [(0, 0)])
  for (tool, cell) in [
    ("Move right", "1,0"), ("Move down", "1,1"), ("Move left", "0,1"), ("Move up", "0,0"),
  ] {
    run_from_menu(tab, tool)
    expect ink(tab) == cell
  }
}

test "the bucket fills an area, and its reflection when the mirror is on" {
  tab = open_tab("/")
  start_blank(tab, 5, 2)
  tab.press("m")
  drag(tab, [(1, 0), (1, 1)])
  tab.press("b")
  drag(tab, [(0, 0), (2, 0)])
  expect column_clues(tab) == "2 | 2 | 0 | 2 | 2"
  tab.press("m")
  drag(tab, [(4, 1)])
  expect column_clues(tab) == "2 | 2 | 0 | 0 | 0"
}

test "typing in the name or in the menu doesn't run a shortcut" {
  tab = open_tab("/")
  tab.press_in("Picture's name", "i")
  tab.click("More tools")
  tab.press("m")
  tab.press("escape")
  expect tab.is_disabled("Undo") and tab.attribute("Mirror", "aria-pressed") == "false"
}
