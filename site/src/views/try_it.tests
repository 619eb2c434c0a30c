import test_tabs { BrowserTab, css }

import ../helpers { cells_in, drag, open_with, row_clues }

with test_tabs

fn progress(tab: BrowserTab) -> Text { tab.texts(css(".attempt-progress h2")).join("") }

test "clues fade as their lines are met, until it's solved" {
  tab = open_with("##. .#.")
  tab.click("Try it")
  expect cells_in(tab, ".surface .ink") == "" and progress(tab) == "1 of 5 lines match"
  drag(tab, [(0, 0), (1, 0)])
  expect progress(tab) == "3 of 5 lines match" and row_clues(tab) == "2 | 1"
  expect tab.texts(css(".row-clue.met")) == ["2"]
  expect tab.texts(css(".column-clue.met")) == ["1", "0"]
  tab.click("Dot")
  drag(tab, [(0, 1), (1, 1)])
  expect cells_in(tab, ".dots") == "0,1 1,1" and progress(tab) == "3 of 5 lines match"
  tab.click("Fill")
  drag(tab, [(1, 1)])
  expect progress(tab) == "Solved!"
  tab.click("Start over")
  expect progress(tab) == "1 of 5 lines match"
  tab.press("ctrl+z")
  expect progress(tab) == "Solved!"
}

test "another picture that fits the clues is called a second answer" {
  tab = open_with("#. .#")
  tab.click("Try it")
  drag(tab, [(1, 0), (0, 1)])
  expect progress(tab) == "You found a second answer"
}

test "an attempt leaves the picture alone, and lasts until that changes" {
  tab = open_with("##. .#.")
  tab.click("Try it")
  drag(tab, [(2, 1)])
  tab.click("Paint")
  expect cells_in(tab, ".surface .ink") == "0,0 1,0 1,1"
  tab.click("Try it")
  expect cells_in(tab, ".surface .ink") == "2,1"
  tab.click("Paint")
  tab.type("Width", "5")
  tab.click("Try it")
  expect tab.is_disabled("Undo")
  drag(tab, [(4, 0)])
  expect cells_in(tab, ".surface .ink") == "4,0"
}

test "its clues are boxed as on the sheets" {
  tab = open_with("#.########............... ##################.......")
  tab.click("Print")
  on_sheet = tab.attribute(css(".preview .puzzle-sheet .clue-boxes"), "d")
  tab.click("Try it")
  expect on_sheet is not none and tab.attribute(css(".surface .clue-boxes"), "d") == on_sheet
}
