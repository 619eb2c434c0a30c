import ./design { Design }
import ./helpers { design_of, marks_of }
import ./layouts { solve_by_layouts }
import ./random_pictures { RealSide, ShortSide, blotchy, speckled, with_some_givens }
import ./samples
import ./trial { solve_by_trial }

fn solution_of(design: Design) -> Solution { solve(Clues.of(design.picture), design.printed()) }

fn solved(text: Str) -> Solution { solution_of(design_of(text)) }

fn shows(marks: Marks, text: Str) -> Bool {
  marks.rows == text.words().list().map(row => marks_of(row))
}

test "a diagonal has two answers, so nothing is decided" {
  solution = solved("#. .#")
  expect shows(solution.marks, "?? ??") and solution.rounds.is_empty()
}

test "only the part that could go two ways is left" {
  expect shows(solved("#### .... #... .#..").marks, "#### .... ??.. ??..")
}

test "reasoning starts from the givens, which aren't a round" {
  for (text, rounds) in [("X. .#", 1), ("#o .#", 1), ("Xo oX", 0)] {
    expect shows(solved(text).marks, "#. .#") and solved(text).rounds.size == rounds
  }
}

test "a round takes the rows and then the columns" {
  [round] = solved(".#. ### .#.").rounds else panic("a cross takes one round")
  expect shows(round.after_rows, "??? ### ???")
  expect shows(round.after_columns, ".#. ### .#.")
}

test "the solver agrees with trying every way to finish each line" (
  width: ShortSide,
  height: ShortSide,
  seed: u32,
) {
  picture = speckled(width, height, seed)
  for design in [Design(picture), with_some_givens(picture, seed, percent: 15)] {
    solution = solution_of(design)
    expected = solve_by_trial(design)
    expect solution.marks.rows == expected.rows
    expect solution.rounds.size == expected.rounds
  }
}

fn expect_same_working(design: Design) -> Solution {
  solution = solution_of(design)
  expected = solve_by_layouts(design)
  expect solution.marks.rows == expected.known
  expect solution.rounds.map(it => (it.after_rows.rows, it.after_columns.rows)) == expected.rounds
  solution
}

test "every round agrees with listing the layouts, at real sizes" (
  width: RealSide,
  height: RealSide,
  seed: u32,
) {
  set_time_limit(2m)
  for picture in [blotchy(width, height, seed), speckled(width, height, seed, percent: 55)] {
    _ = expect_same_working(Design(picture))
    _ = expect_same_working(with_some_givens(picture, seed))
  }
}

test "every round of every sample agrees with listing the layouts" {
  for (_, picture) in samples.all { _ = expect_same_working(Design(picture)) }
}

test "every round agrees with listing the layouts, on the largest ready, slow and hopeless puzzles" {
  set_time_limit(2m)
  solutions = List.filled_by(
    40,
    seed => expect_same_working(Design(speckled(25, 25, u32(seed), percent: 50))),
  )
  expect solutions.any(solution => solution.marks.count(:undecided) == 0)
  expect solutions.any(solution => solution.rounds.size > 15)
  expect solutions.any(solution => solution.marks.count(:undecided) > 600)
}
