import ./helpers { marks_of, picture_of }
import ./model { ShortSide, solve_by_trial, speckled }

fn solved(text: Str) -> Solution { solve(Clues.of(picture_of(text))) }

fn shows(marks: Marks, text: Str) -> Bool {
  marks.rows == text.words().list().map(row => marks_of(row))
}

test "a diagonal has two answers, so nothing is decided" {
  solution = solved("#. .#")
  expect shows(solution.marks, "?? ??") and solution.rounds.is_empty()
}

test "only the part that could go two ways is left" {
  expect shows(solved("#### .... #... .#..").marks, "#### .... ??.. ??..")
}

test "a round takes the rows and then the columns" {
  [round] = solved(".#. ### .#.").rounds else panic("a cross takes one round")
  expect shows(round.after_rows, "??? ### ???")
  expect shows(round.after_columns, ".#. ### .#.")
}

test "it agrees with the plain solver" (width: ShortSide, height: ShortSide, seed: u32) {
  picture = speckled(width, height, seed)
  solution = solve(Clues.of(picture))
  expected = solve_by_trial(picture)
  expect solution.marks.rows == expected.rows
  expect solution.rounds.size == expected.rounds
}
