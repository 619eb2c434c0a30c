import test_tabs { BrowserTab, css, open_tab, wait }

import ../helpers {
  cells_in, drag, given_teacup, givens_on, ink, open_design, open_with, pick, progress, row_clues,
  set_width,
}
import ../rules/helpers as rule_helpers { design_of }

with test_tabs

test "clues fade as their lines are met, until it's solved" {
  tab = open_with("##. .#.")
  tab.click("Try it")
  expect ink(tab) == "" and progress(tab) == "1 of 5 lines match"
  drag(tab, [(0, 0), (1, 0)])
  expect progress(tab) == "3 of 5 lines match" and row_clues(tab) == "2 | 1"
  expect tab.texts(css(".row-clue.met")) == ["2"]
  expect tab.texts(css(".column-clue.met")) == ["1", "0"]
  tab.click("Dot")
  drag(tab, [(0, 1), (1, 1)])
  expect cells_in(tab, ".dots") == "0,1 1,1" and progress(tab) == "3 of 5 lines match"
  tab.click("Fill")
  drag(tab, [(1, 1)])
  expect progress(tab) == "Solved!"
  tab.click("Start over")
  expect progress(tab) == "1 of 5 lines match"
  tab.press("ctrl+z")
  expect progress(tab) == "Solved!"
}

test "another picture that fits the clues is called a second answer" {
  tab = open_with("#. .#")
  tab.click("Try it")
  drag(tab, [(1, 0), (0, 1)])
  expect progress(tab) == "You found a second answer"
}

test "an attempt leaves the picture alone, and lasts until that changes" {
  tab = open_with("##. .#.")
  tab.click("Try it")
  drag(tab, [(2, 1)])
  tab.click("Paint")
  expect ink(tab) == "0,0 1,0 1,1"
  tab.click("Try it")
  expect ink(tab) == "2,1"
  tab.click("Paint")
  set_width(tab, 5)
  tab.click("Try it")
  expect tab.is_disabled("Undo")
  drag(tab, [(4, 0)])
  expect ink(tab) == "4,0"
}

test "Try it's clues are boxed as on the sheets" {
  tab = open_with("#.########............... ##################.......")
  tab.click("Print")
  on_sheet = tab.attribute(css(".preview .puzzle-sheet .clue-boxes"), "d")
  tab.click("Try it")
  expect on_sheet is not none and tab.attribute(css(".surface .clue-boxes"), "d") == on_sheet
}

fn own_marks(tab: BrowserTab) -> (Text, Text) { (ink(tab), cells_in(tab, ".surface .dots")) }

test "a try starts with the givens, and no stroke, Undo or Start over changes them" {
  set_time_limit(120s)
  tab = open_design(given_teacup())
  tab.click("Try it")
  expect givens_on(tab) == ("4,0", "7,0") and own_marks(tab) == ("", "")
  for x in [4, 7] { drag(tab, [(x, 0)]) }
  expect own_marks(tab) == ("", "") and tab.is_disabled("Undo")

  rest_of_row = "0,0 1,0 2,0 3,0 5,0 6,0 8,0 9,0 10,0 11,0 12,0 13,0 14,0"
  drag(tab, [(0, 0), (14, 0)])
  expect givens_on(tab) == ("4,0", "7,0") and own_marks(tab) == (rest_of_row, "")
  tab.click("Dot")
  drag(tab, [(0, 0), (14, 0)])
  expect givens_on(tab) == ("4,0", "7,0") and own_marks(tab) == ("", rest_of_row)
  tab.click("Undo")
  expect givens_on(tab) == ("4,0", "7,0") and own_marks(tab) == (rest_of_row, "")
  tab.click("Start over")
  expect givens_on(tab) == ("4,0", "7,0") and own_marks(tab) == ("", "")
}

test "the givens count toward the answer, and a stroke that starts on one fills" {
  tab = open_design(design_of("X#o .#."))
  tab.click("Try it")
  expect progress(tab) == "2 of 5 lines match"
  drag(tab, [(0, 0), (2, 0), (1, 1)])
  expect progress(tab) == "Solved!"
}

test "changing the givens ends a try" {
  tab = open_design(design_of("X#o .#."))
  tab.click("Try it")
  drag(tab, [(1, 1)])
  expect own_marks(tab) == ("1,1", "")
  for label in ["Paint", "Remove givens", "Try it"] { tab.click(label) }
  expect own_marks(tab) == ("", "") and givens_on(tab) == ("", "") and tab.is_disabled("Undo")
}

test "a try outlasts opening a picture with the same cells and givens, but not any other" {
  set_time_limit(120s)
  tab = open_tab("/")
  pick(tab, "Start from With love")
  tab.click("Try it")
  wait(1s)
  drag(tab, [(0, 2), (9, 2)])
  pick(tab, "Start from With love")
  tab.click("Try it")
  expect own_marks(tab) == (List.filled_by(10, x => "{x},2").join(" "), "")
  pick(tab, "Open Time for tea")
  pick(tab, css(".own li:nth-child(2) .tile"))
  expect tab.value("Picture's name") == "With love"
  tab.click("Try it")
  expect own_marks(tab) == ("", "")
}

test "the cursor reads out her own marks and the givens, even as another tab resizes the picture" {
  tab = open_design(design_of("X#o .#."))
  tab.click("Try it")
  cursor = css(".paper [aria-live]")
  expect tab.texts(cursor) == ["row 1, column 1, filled, given"]
  tab.press_in("Your attempt", "right")
  expect tab.texts(cursor) == ["row 1, column 2, not filled"]
  for key in ["space", "right"] { tab.press(key) }
  expect tab.texts(cursor) == ["row 1, column 3, not filled, given"]

  other = open_tab("/")
  for (width, said) in [(7, "column 3, filled, given"), (2, "column 2, not filled")] {
    set_width(other, width)
    wait(1s)
    expect tab.texts(cursor) == ["row 1, {said}"] and own_marks(tab) == ("", "")
  }
}
