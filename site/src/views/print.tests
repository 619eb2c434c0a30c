import test_tabs { becomes_true, css, open_tab }

import ../helpers { cells_in, column_clues, given_teacup, open_design, open_with, row_clues }

with test_tabs

test "the puzzle's sheet has the clues and gives nothing away, and the answer's has the picture" {
  tab = open_with("##.# .###")
  tab.click("Print")
  expect row_clues(tab, board: ".preview .puzzle-sheet") == "2 1 | 3"
  expect column_clues(tab, board: ".preview .puzzle-sheet") == "1 | 2 | 1 | 2"
  expect row_clues(tab, board: ".preview .answer-sheet") == "2 1 | 3"
  expect column_clues(tab, board: ".preview .answer-sheet") == "1 | 2 | 1 | 2"
  expect tab.count(css(".preview .puzzle-sheet .ink")) == 0
  expect cells_in(tab, ".preview .answer-sheet .ink") == "0,0 1,0 3,0 1,1 2,1 3,1"
  expect tab.texts(css(".preview h2")) == ["Picture Logic", "Answer: Test card"]
  expect tab.texts(css(".preview .puzzle-sheet .byline")) == ["4 × 2 ★☆☆☆ Gentle"]
  tab.click("Print puzzle and answer")
}

test "on both sheets, 1 8 is two boxes and 18 is one" {
  tab = open_with("#.########............... ##################.......")
  tab.click("Print")
  for sheet in [".preview .puzzle-sheet", ".preview .answer-sheet"] {
    expect row_clues(tab, board: sheet) == "1 8 | 18"
    boxes = tab.attribute(css("{sheet} .clue-boxes"), "d") else panic("that isn't a path")
    first_row = "M-27 0 h12v20h-12z" + "M-15 0 h12v20h-12z"
    second_row = "M-21 20 h18v20h-18z"
    columns = List.filled_by(25, x => "M{20 * x} -16 h20v13h-20z").join("")
    expect boxes == first_row + second_row + columns
  }
}

test "a puzzle that isn't ready is printed as a draft, with no grade" {
  tab = open_tab("/")
  tab.click("Print")
  expect tab.is_visible("Print a draft")
  expect tab.texts(css(".preview .puzzle-sheet .byline")) == ["15 × 15 Draft: 16 cells undecided"]
}

test "the choices change the sheet, and are remembered" {
  tab = open_with("##.# .###")
  tab.click("Print")
  expect tab.count(css(".preview .rules")) == 1
  tab.type("Headline", "Parish Puzzler")
  tab.type("Set by", "Maud")
  tab.type("Put the answer", "Upside down, under the puzzle")
  tab.click("Explain how to solve it")
  tab.reload()
  tab.click("Print")
  expect tab.texts(css(".preview h2")) == ["Parish Puzzler"]
  expect tab.texts(css(".preview .byline")) == ["Set by Maud 4 × 2 ★☆☆☆ Gentle"]
  expect tab.count(css(".preview .rules")) == 0
  expect cells_in(tab, ".preview .small-answer .ink") == "0,0 1,0 3,0 1,1 2,1 3,1"
}

test "the browser's own Print gives just the sheets, from any screen" {
  tab = open_with("##.# .###")
  tab.click(each("Paint", "Print"))
  tab.set_printing(true)
  expect tab.texts(css("h1, h2")) == ["Picture Logic", "Answer: Test card"]
  expect row_clues(tab, board: ".printout .puzzle-sheet") == "2 1 | 3"
}

test "the puzzle and the answer download as two different pictures" {
  tab = open_tab("/")
  tab.click("Print")
  tab.click("Puzzle PNG")
  expect becomes_true(20s, () => tab.downloads().size == 1)
  tab.click("Answer PNG")
  expect becomes_true(20s, () => tab.downloads().size == 2)
  [puzzle, answer] = tab.downloads() else panic("there are two")
  expect puzzle.name == "nonogram-puzzle-draft.png" and answer.name == "nonogram-answer-draft.png"
  expect puzzle.body[1..4] == "PNG".bytes and puzzle.body != answer.body
}

test "the puzzle's sheet shows the givens and explains them, and the answer has just the picture" {
  tab = open_design(given_teacup())
  tab.click("Print")
  expect cells_in(tab, ".preview .puzzle-sheet .ink") == "4,0"
  expect cells_in(tab, ".preview .puzzle-sheet .dots") == "7,0"
  expect tab.texts(css(".preview .byline")) == List.filled(2, "15 × 15 ★★☆☆ Moderate")
  picture = cells_in(tab, ".preview .answer-sheet .ink")
  expect picture.words().list().size == 118 and tab.count(css(".preview .dots")) == 1
  tab.type("Put the answer", "Upside down, under the puzzle")
  expect cells_in(tab, ".preview .small-answer .ink") == picture
  expect tab.count(css(".preview .dots")) == 1
  expect tab.has_text(css(".preview .rules"), "one with a dot is blank")

  for label in ["Paint", "Remove givens", "Print"] { tab.click(label) }
  expect not tab.has_text(css(".preview .rules"), "dot") and tab.count(css(".preview .dots")) == 0
}

test "a blank picture has nothing to solve, is a draft, and has just its trimmed name on the answer" {
  tab = open_tab("/")
  for label in ["New", "Try it"] { tab.click(label) }
  expect tab.texts(css(".attempt-progress h2")) == ["Nothing to solve yet"]
  tab.click("Print")
  expect tab.texts(css(".preview .byline strong")) == List.filled(2, "Draft: nothing painted")
  expect tab.texts(css(".preview h2")) == ["Picture Logic", "Answer"]
  tab.click("Paint")
  tab.type("Picture's name", "  Snow  ")
  tab.click("Print")
  expect tab.texts(css(".preview h2")) == ["Picture Logic", "Answer: Snow"]
}
