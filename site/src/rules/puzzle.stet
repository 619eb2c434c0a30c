// A picture together with its givens and its clues, and how far reasoning gets with them.
import ./design { Design }
import ./grid { Cell }
import ./line { Mark }
import ./picture { Clues, Picture }
import ./solver { Solution, admits, follows_from, is_final, is_line_by_line, keeps_decided, solve }

pub type Puzzle {
  pub readonly design: Design,
  pub readonly clues: Clues,
  pub readonly solution: Solution,
}
  // The clues always match the painted runs exactly.
  claim @clues.describe(@design.picture)
  // Nothing was guessed, and no row or column can decide anything more.
  claim follows_from(@clues, @design.printed(), @solution.marks)
  claim is_final(@clues, @solution.marks)
  // The marks were reached from just the givens, one line at a time, in just these rounds.
  claim is_line_by_line(@clues, @design.printed(), @solution.rounds, @solution.marks)
  // No given is forgotten, and each round takes at least one cell that isn't given.
  claim keeps_decided(@design.printed(), @solution.marks)
  claim @solution.rounds.size <= @design.printed().count(:undecided)

pub table Difficulty | label: Str | stars: Int {
  gentle             | "Gentle"   | 1
  moderate           | "Moderate" | 2
  tricky             | "Tricky"   | 3
  fiendish           | "Fiendish" | 4
}

pub table difficulty(rounds: Size) -> Difficulty {
  0..=2 => :gentle
  3..=4 => :moderate
  5..=7 => :tricky
  else  => :fiendish
}

pub type Verdict = unpainted | stuck(undecided: Int) | ready(Difficulty)

pub fn Puzzle.new(design: Design) -> Puzzle {
  claim result.design == design

  // No picture hangs the page or breaks the solver.
  claim terminates
  claim never panics

  clues = Clues.of(design.picture)
  solution = solve(clues, design.printed())
  Puzzle { design, clues, solution }
}

pub fn Puzzle.undecided(self) -> Int {
  claim result == @solution.marks.rows.flat_map(row => row).count(mark => mark == :undecided)

  @solution.marks.count(:undecided)
}

// These are the cells that the page shades.
pub fn Puzzle.undecided_cells(self) -> List<Cell> {
  claim every cell: Cell { result.has(cell) == @solution.marks.holds(cell, :undecided) }

  @solution.marks.cells_with(:undecided)
}

pub fn Puzzle.verdict(self) -> Verdict {
  // It's ready just when something is painted, and reasoning settles every cell.
  claim (result is :ready(_))
    == ((any row in @design.picture.rows { row.has(true) })
      and every row in @solution.marks.rows { not row.has(Mark.undecided) })

  // A reader can't find some other picture that fits a ready puzzle's clues and givens.
  claim every answer: Picture {
    if result is :ready(_) and @clues.describe(answer) and admits(@design.printed(), answer) {
      answer == @design.picture
    }
  }

  // The grade goes by the rounds of reasoning, in the bands that README.md gives.
  spec rounds = @solution.rounds.size
  claim match result {
    :unpainted => every row in @design.picture.rows { not row.has(true) }
    :stuck(undecided) => undecided == @undecided() and undecided > 0
    :ready(:gentle) => rounds <= 2 and (rounds >= 1 or @solution.marks == @design.printed())
    :ready(:moderate) => 3 <= rounds <= 4
    :ready(:tricky) => 5 <= rounds <= 7
    :ready(:fiendish) => rounds >= 8
  }

  if @design.picture.count(true) == 0 { return :unpainted }
  if @undecided() > 0 { return :stuck(@undecided()) }
  :ready(difficulty(@solution.rounds.size))
}
