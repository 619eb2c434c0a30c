// A picture together with its clues, and how far reasoning gets with them.
import ./grid { Cell }
import ./line { Mark }
import ./picture { Clues, Picture }
import ./solver { Solution, admits, follows_from, is_final, is_line_by_line, nothing_known, solve }

pub type Puzzle {
  pub readonly picture: Picture,
  pub readonly clues: Clues,
  pub readonly solution: Solution,
}
  // The clues always match the painted runs exactly.
  claim @clues.describe(@picture)
  // Nothing was guessed, and no row or column can decide anything more.
  claim follows_from(@clues, @solution.marks)
  claim is_final(@clues, @solution.marks)
  // The marks were reached from an empty grid, one line at a time, in just these rounds.
  claim is_line_by_line(
    @clues,
    nothing_known(@picture.width, @picture.height),
    @solution.rounds,
    @solution.marks,
  )

pub table Difficulty | label: Str | stars: Int {
  gentle             | "Gentle"   | 1
  moderate           | "Moderate" | 2
  tricky             | "Tricky"   | 3
  fiendish           | "Fiendish" | 4
}

pub table difficulty(rounds: Size) -> Difficulty {
  0..=2 => :gentle
  3..=4 => :moderate
  5..=7 => :tricky
  else  => :fiendish
}

pub type Verdict = unpainted | stuck(undecided: Int) | ready(Difficulty)

pub fn Puzzle.new(picture: Picture) -> Puzzle {
  claim result.picture == picture

  // No picture hangs the page or breaks the solver.
  claim terminates
  claim never panics

  clues = Clues.of(picture)
  solution = solve(clues)
  Puzzle { picture, clues, solution }
}

pub fn Puzzle.undecided(self) -> Int {
  claim result == @solution.marks.rows.flat_map(row => row).count(mark => mark == :undecided)

  @solution.marks.count(:undecided)
}

// These are the cells that the page shades.
pub fn Puzzle.undecided_cells(self) -> List<Cell> {
  claim every cell: Cell { result.has(cell) == @solution.marks.holds(cell, :undecided) }

  @solution.marks.cells_with(:undecided)
}

pub fn Puzzle.verdict(self) -> Verdict {
  // It's ready just when something is painted, and reasoning settles every cell.
  claim (result is :ready(_))
    == ((any row in @picture.rows { row.has(true) })
      and every row in @solution.marks.rows { not row.has(Mark.undecided) })

  // A reader can't find some other picture that fits a ready puzzle's clues.
  claim every answer: Picture {
    if result is :ready(_) and @clues.describe(answer) { answer == @picture }
  }

  // The grade goes by the rounds of reasoning, in the bands that README.md gives.
  spec rounds = @solution.rounds.size
  claim match result {
    :unpainted => every row in @picture.rows { not row.has(true) }
    :stuck(undecided) => undecided == @undecided() and undecided > 0
    :ready(:gentle) => 1 <= rounds <= 2
    :ready(:moderate) => 3 <= rounds <= 4
    :ready(:tricky) => 5 <= rounds <= 7
    :ready(:fiendish) => rounds >= 8
  }

  if @picture.count(true) == 0 { return :unpainted }
  if @undecided() > 0 { return :stuck(@undecided()) }
  :ready(difficulty(@solution.rounds.size))
}
