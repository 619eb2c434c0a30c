// Solves a puzzle as a careful reader would, one line at a time. It's only given the clues, so it
// can't peek at the picture.
import ./clue { Clue }
import ./grid { Grid, Side }
import ./line { Mark, allows, can_finish_with, deduce, is_deduced }
import ./picture { Clues, Picture, describes_rows }

pub type Marks = Grid<Mark>

// A round looks at every row, and then at every column.
pub data Round { after_rows: Marks, after_columns: Marks }

// `rounds` has only those that decided something, and `marks` is all that's known after them.
pub data Solution { rounds: List<Round>, marks: Marks }

// No mark contradicts the picture.
pub spec fn admits(marks: Marks, picture: Picture) -> Bool {
  marks.width == picture.width and marks.height == picture.height and every y in 0..marks.height {
    every x in 0..marks.width { allows(marks.rows[y][x], picture.rows[y][x]) }
  }
}

// The marks are true of every answer that the clues have, so none of them is a guess.
pub spec fn follows_from(clues: Clues, marks: Marks) -> Bool {
  every answer: Picture {
    if clues.describe(answer) { admits(marks, answer) }
  }
}

// As far as its row can tell, each undecided cell could go either way.
spec fn rows_are_exhausted(clues: [Clue], marks: Marks) -> Bool {
  clues.size == marks.height
    and every y in 0..marks.height { is_exhausted(clues[y], marks.rows[y]) }
}

spec fn is_exhausted(clue: Clue, marks: [Mark]) -> Bool {
  every at in 0..marks.size {
    if marks[at] == :undecided {
      can_finish_with(clue, marks, at, true) and can_finish_with(clue, marks, at, false)
    }
  }
}

// No row or column can decide another cell.
pub spec fn is_final(clues: Clues, marks: Marks) -> Bool {
  rows_are_exhausted(clues.rows, marks) and rows_are_exhausted(clues.columns, marks.transposed())
}

pub fn nothing_known(width: Side, height: Side) -> Marks {
  Grid.filled_by(width, height, (_, _) => Mark.undecided)
}

pub fn solve(clues: Clues) -> Solution {
  proved require any answer: Picture { clues.describe(answer) }
  claim follows_from(clues, result.marks)
  claim is_final(clues, result.marks)

  var marks = nothing_known(clues.columns.size, clues.rows.size)
  var rounds = List<Round>()
  loop {
    invariant follows_from(clues, marks)

    after_rows = settle_rows(clues.rows, marks)
    columns = after_rows.transposed()
    settled_columns = settle_rows(clues.columns, columns)
    if after_rows == marks and settled_columns == columns { return Solution { rounds, marks } }

    marks = settled_columns.transposed()
    rounds.push(Round { after_rows, after_columns: marks })
  }
}

fn settle_rows(clues: [Clue], marks: Marks) -> Marks {
  require clues.size == marks.height
  proved require any answer: Picture { describes_rows(clues, answer) and admits(marks, answer) }
  claim result.width == marks.width and result.height == marks.height
  claim every y in 0..marks.height { is_deduced(clues[y], marks.rows[y], result.rows[y]) }
  claim every answer: Picture {
    if describes_rows(clues, answer) and admits(marks, answer) { admits(result, answer) }
  }

  claim if result == marks { rows_are_exhausted(clues, marks) }

  marks.with_rows(List.filled_by(marks.height, y => deduce(clues[y], marks.rows[y])))
}
