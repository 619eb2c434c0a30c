import test_tabs { BrowserTab, becomes_true, open_tab }

import ../helpers { given_teacup, open_design, open_with, pick }
import ../rules/picture { to_text }
import ./bitmap { Bitmap }
import ./scanner { Scan, count_holes, scan }

with test_tabs

// Presses the button, and scans the file that arrives.
fn downloaded(tab: BrowserTab, button: Str, file_name: Str) -> Scan {
  before = tab.downloads().size
  tab.click("Print")
  tab.click(button)
  expect becomes_true(20s, () => tab.downloads().size == before + 1)
  file = tab.downloads()[before]
  expect file.name == file_name
  scan(bitmap.from_png(file.body))
}

// What each number from 0 to 25 looks like in this machine's font. They come from a staircase whose
// rows have 0, 2, 3 and so on up to 25 cells, and whose last column has 1.
fn learn_numbers() -> List<Bitmap> {
  steps = List.filled_by(25, y => "#".repeat(if y == 0 { 0 } else { y + 1 }).pad_end(25, fill: '.'))
  stairs = downloaded(open_with(steps.join(" ")), "Puzzle PNG", "nonogram-puzzle.png")
  var numbers = stairs.rows.flat_map(clue => clue)
  numbers.insert(1, stairs.columns[24][0])

  // If the page wrote every number wrongly in the same way, their shapes would show it.
  expect Set.of(numbers).size == 26
  expect numbers.map(number => "{count_holes(number)}").join("")
    == "1000101021" + "1000101021" + "100010"
  numbers
}

fn read(clues: [List<Bitmap>], numbers: [Bitmap]) -> Text {
  clues
    .map(clue => clue.map(seen => numbers.find(seen).map(it => "{it}") else "?").join(" "))
    .join(" | ")
}

data Example { picture: Text, rows: Text, columns: Text, suffix: Text = "" }

const lopsided = Example {
  picture: "##.#. ###.. ..... #.##.",
  rows: "2 1 | 3 | 0 | 1 2",
  columns: "2 1 | 2 | 1 1 | 1 1 | 0",
}

// Reasoning settles its top half, and a draft mustn't show that either.
const draft = Example {
  picture: "#### .... #... .#..",
  rows: "4 | 0 | 1 | 1",
  columns: "1 1 | 1 1 | 1 | 1",
  suffix: "-draft",
}

// Between them, these two have the longest clues, and numbers that could run together.
const wide = Example {
  picture: "#.#.#.#.#.#.#.#.#.#.#.#.# #.###########.###########",
  rows: "1 ".repeat(13) + "| 1 11 11",
  columns: ("2 | 0 | " + "2 | 1 | ".repeat(5)).repeat(2) + "2",
}

const tall = Example {
  picture: "## .# ".repeat(12) + "##",
  rows: "2 | 1 | ".repeat(12) + "2",
  columns: "1 ".repeat(13) + "| 25",
}

const one_eight = Example {
  picture: "#.########............... ##################.......",
  rows: "1 8 | 18",
  columns: "2 | 1 | " + "2 | ".repeat(8) + "1 | ".repeat(8) + "0 | ".repeat(6) + "0",
}

test "both PNGs have boxed clues, the puzzle's grid is empty, and the answer's has the picture" {
  set_time_limit(5m)
  numbers = learn_numbers()
  for example in [lopsided, draft, wide, tall, one_eight] {
    tab = open_with(example.picture)
    question = downloaded(tab, "Puzzle PNG", "nonogram-puzzle{example.suffix}.png")
    answer = downloaded(tab, "Answer PNG", "nonogram-answer{example.suffix}.png")
    expect question.cells == example.picture.replace("#", ".")
    expect answer.cells == example.picture
    for figure in [question, answer] {
      expect (figure.mark is none) == example.suffix.is_empty()
      expect read(figure.rows, numbers) == example.rows
      expect read(figure.columns, numbers) == example.columns
    }
  }
}

test "a draft's PNGs are marked, however small it is, and a ready puzzle's aren't" {
  set_time_limit(5m)
  (button, file) = each(("Puzzle PNG", "nonogram-puzzle"), ("Answer PNG", "nonogram-answer"))
  tab = open_tab("/")
  mark = downloaded(tab, button, "{file}-draft.png").mark else panic("the teacup has no mark")

  // The holes are those of the D and the a.
  expect count_holes(mark) == 2 and mark.width > 2 * mark.height
  pick(tab, "Start from With love")
  expect downloaded(tab, button, "{file}.png").mark is none
  for smallest in ["#. .#", ".. .."] {
    expect downloaded(open_with(smallest), button, "{file}-draft.png").mark == mark
  }
}

test "the puzzle's PNG has the givens and no other cell, and the answer's has no dot" {
  set_time_limit(5m)
  tab = open_design(given_teacup())
  question = downloaded(tab, "Puzzle PNG", "nonogram-puzzle.png")
  answer = downloaded(tab, "Answer PNG", "nonogram-answer.png")
  expect question.cells == "....#..o......." + " ...............".repeat(14)
  expect answer.cells == to_text(given_teacup().picture).join(" ")
  expect question.mark is none and answer.mark is none
}
