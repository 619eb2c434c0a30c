part of solver

// No cell that was decided has changed.
pub spec fn keeps_decided(before: Marks, after: Marks) -> Bool {
  before.width == after.width
    and before.height == after.height
    and every y in 0..before.height { line_keeps_decided(before.rows[y], after.rows[y]) }
}

spec fn line_keeps_decided(before: [Mark], after: [Mark]) -> Bool {
  before.size == after.size
    and every at in 0..before.size { before[at] == :undecided or after[at] == before[at] }
}

// No picture with these rows' clues has been ruled out.
spec fn keeps_answers(clues: [Clue], before: Marks, after: Marks) -> Bool {
  every answer: Picture {
    if describes_rows(clues, answer) and admits(before, answer) { admits(after, answer) }
  }
}

proof fn round_keeps_answers(
  clues: Clues,
  start: Marks,
  before: Marks,
  after_rows: Marks,
  columns: Marks,
) {
  require follows_from(clues, start, before) and keeps_answers(clues.rows, before, after_rows)
  require keeps_answers(clues.columns, after_rows.transposed(), columns)
  claim follows_from(clues, start, columns.transposed())
}

// The columns can't take back what the rows decided, so a change in either is a change overall.
proof fn round_decides_something(before: Marks, after_rows: Marks, columns: Marks) {
  require keeps_decided(before, after_rows) and keeps_decided(after_rows.transposed(), columns)
  require after_rows != before or columns != after_rows.transposed()
  claim columns.transposed() != before
  claim columns.transposed().count(:undecided) < before.count(:undecided)
  claim columns.transposed().transposed() == columns

  fewer_undecided(before, columns.transposed())
}

pub proof fn fewer_undecided(before: Marks, after: Marks) {
  require keeps_decided(before, after) and after != before
  claim after.count(:undecided) < before.count(:undecided)

  fewer_undecided_in_rows(before.rows, after.rows)
}

spec fn count_undecided(marks: [Mark]) -> Int { marks.count(mark => mark == :undecided) }

proof fn fewer_undecided_in_rows(before: [List<Mark>], after: [List<Mark>]) {
  require before.size == after.size
    and every y in 0..before.size { line_keeps_decided(before[y], after[y]) }
  claim after == before
    or after.sum(row => count_undecided(row)) < before.sum(row => count_undecided(row))

  if before.size > 0 { fewer_undecided_in_rows(before[1..], after[1..]) }
}
