// Solves a puzzle as a careful reader would, one line at a time. It only has what's printed, so
// it can't peek at the picture.
import ./clue { Clue }
import ./grid { Grid, Side }
import ./line { Mark, allows, can_finish_with, deduce, is_deduced }
import ./picture { Clues, Picture, describes_rows }

part proofs/solver

pub type Marks = Grid<Mark>

// A round looks at every row, and then at every column.
pub data Round { after_rows: Marks, after_columns: Marks }

// `rounds` has only those that decided something, and `marks` is all that's known after them.
pub data Solution { rounds: List<Round>, marks: Marks }

// No mark contradicts the picture.
pub spec fn admits(marks: Marks, picture: Picture) -> Bool {
  marks.width == picture.width and marks.height == picture.height and every y in 0..marks.height {
    every x in 0..marks.width { allows(marks.rows[y][x], picture.rows[y][x]) }
  }
}

// The marks are true of every answer that fits the clues and `start`, so none of them is a guess.
pub spec fn follows_from(clues: Clues, start: Marks, marks: Marks) -> Bool {
  every answer: Picture {
    if clues.describe(answer) and admits(start, answer) { admits(marks, answer) }
  }
}

// As far as its row can tell, each undecided cell could go either way.
spec fn rows_are_exhausted(clues: [Clue], marks: Marks) -> Bool {
  clues.size == marks.height
    and every y in 0..marks.height { is_exhausted(clues[y], marks.rows[y]) }
}

spec fn is_exhausted(clue: Clue, marks: [Mark]) -> Bool {
  every at in 0..marks.size {
    if marks[at] == :undecided {
      can_finish_with(clue, marks, at, true) and can_finish_with(clue, marks, at, false)
    }
  }
}

// No row or column can decide another cell.
pub spec fn is_final(clues: Clues, marks: Marks) -> Bool {
  rows_are_exhausted(clues.rows, marks) and rows_are_exhausted(clues.columns, marks.transposed())
}

// Each row of `after` comes from its own clue and its own row of `before`, and from nothing else.
spec fn rows_are_deduced(clues: [Clue], before: Marks, after: Marks) -> Bool {
  opaque

  clues.size == before.height == after.height
    and before.width == after.width
    and every y in 0..clues.size { is_deduced(clues[y], before.rows[y], after.rows[y]) }
}

// The round reads each row and then each column, and decides something.
spec fn Round.follows(self, clues: Clues, before: Marks) -> Bool {
  rows_are_deduced(clues.rows, before, @after_rows)
    and rows_are_deduced(clues.columns, @after_rows.transposed(), @after_columns.transposed())
    and @after_columns != before
}

spec fn known_after(start: Marks, rounds: [Round]) -> Marks {
  if rounds.last() is some(round) { round.after_columns } else { start }
}

// The rounds lead from `start` to `marks` one line at a time, each from where the last left off.
pub spec fn is_line_by_line(clues: Clues, start: Marks, rounds: [Round], marks: Marks) -> Bool {
  opaque

  marks == known_after(start, rounds)
    and every at in 0..rounds.size { rounds[at].follows(clues, known_after(start, rounds[..at])) }
}

pub fn nothing_known(width: Side, height: Side) -> Marks {
  claim result.width == width and result.height == height
  claim every row in result.rows {
    every mark in row { mark == :undecided }
  }

  Grid.filled_by(width, height, (_, _) => Mark.undecided)
}

pub fn solve(clues: Clues, start: Marks) -> Solution {
  proved require any answer: Picture { clues.describe(answer) and admits(start, answer) }
  claim follows_from(clues, start, result.marks)
  claim is_final(clues, result.marks)
  claim is_line_by_line(clues, start, result.rounds, result.marks)
  claim keeps_decided(start, result.marks)
  claim result.rounds.size <= start.count(:undecided)
  claim terminates

  var marks = start
  var rounds = List<Round>()
  loop {
    // Each round is read off the last one's marks, rules out no answer, and leaves fewer undecided.
    invariant is_line_by_line(clues, start, rounds, marks)
    invariant follows_from(clues, start, marks)
    invariant keeps_decided(start, marks)
    invariant rounds.size + marks.count(:undecided) <= start.count(:undecided)
    decreases marks.count(:undecided)

    after_rows = settle_rows(clues.rows, marks)
    columns = after_rows.transposed()
    settled_columns = settle_rows(clues.columns, columns)
    if after_rows == marks and settled_columns == columns { return Solution { rounds, marks } }

    proof round_keeps_answers(clues, start, marks, after_rows, settled_columns)
    proof round_decides_something(marks, after_rows, settled_columns)
    marks = settled_columns.transposed()
    rounds.push(Round { after_rows, after_columns: marks })
  }
}

fn settle_rows(clues: [Clue], marks: Marks) -> Marks {
  require clues.size == marks.height
  proved require any answer: Picture { describes_rows(clues, answer) and admits(marks, answer) }
  claim rows_are_deduced(clues, marks, result)
  claim keeps_decided(marks, result)
  claim keeps_answers(clues, marks, result)
  claim if result == marks { rows_are_exhausted(clues, marks) }

  marks.with_rows(List.filled_by(marks.height, y => deduce(clues[y], marks.rows[y])))
}
