// A solution as a list of steps to watch.
import ./grid { Cell }
import ./puzzle { Puzzle }
import ./solver { Marks }

pub type Lines = rows | columns

// Half of a round. `settled` has the cells that it decided, and `marks` all that's then known.
pub data Step { round: Int, lines: Lines, settled: List<Cell>, marks: Marks }

// Leaves out any step that decided nothing. The givens aren't a step.
pub fn steps_of(puzzle: Puzzle) -> List<Step> {
  var steps = List<Step>()
  var open = puzzle.design.printed().cells_with(:undecided)
  for at, round in puzzle.solution.rounds {
    for (lines, marks) in [(Lines.rows, round.after_rows), (Lines.columns, round.after_columns)] {
      settled = open.filter(cell => marks.at(cell) != :undecided)
      open.retain(cell => marks.at(cell) == :undecided)
      if not settled.is_empty() { steps.push(Step { round: at + 1, lines, settled, marks }) }
    }
  }

  steps
}

// The rows or columns in which it decided something.
pub fn Step.useful_lines(self) -> Set<Int> {
  Set.of(@settled.map(cell => if @lines == :rows { cell.y } else { cell.x }))
}
