part of solver

// No cell that was decided has changed.
spec fn keeps_decided(before: Marks, after: Marks) -> Bool {
  before.width == after.width and before.height == after.height and every y in 0..before.height {
    every x in 0..before.width {
      before.rows[y][x] == :undecided or after.rows[y][x] == before.rows[y][x]
    }
  }
}

// No picture with these rows' clues has been ruled out.
spec fn keeps_answers(clues: [Clue], before: Marks, after: Marks) -> Bool {
  every answer: Picture {
    if describes_rows(clues, answer) and admits(before, answer) { admits(after, answer) }
  }
}

proof fn round_keeps_answers(clues: Clues, before: Marks, after_rows: Marks, columns: Marks) {
  require follows_from(clues, before) and keeps_answers(clues.rows, before, after_rows)
  require keeps_answers(clues.columns, after_rows.transposed(), columns)
  claim follows_from(clues, columns.transposed())

  prove every answer: Picture {
    if clues.describe(answer) { admits(columns.transposed(), answer) }
  } by {
    prove admits(after_rows, answer)
    prove admits(after_rows.transposed(), answer.transposed())
    prove admits(columns, answer.transposed())
  }
}

// The columns can't take back what the rows decided, so a change in either is a change overall.
proof fn round_decides_something(before: Marks, after_rows: Marks, columns: Marks) {
  require keeps_decided(before, after_rows) and keeps_decided(after_rows.transposed(), columns)
  require after_rows != before or columns != after_rows.transposed()
  claim columns.transposed() != before
  claim columns.transposed().transposed() == columns
}

proof fn one_more_round(clues: Clues, start: Marks, rounds: [Round], marks: Marks, round: Round) {
  require is_line_by_line(clues, start, rounds, marks) and round.follows(clues, marks)
  claim is_line_by_line(clues, start, rounds + [round], round.after_columns)
}
