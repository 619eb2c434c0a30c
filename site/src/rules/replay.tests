import ./design { Design }
import ./helpers { design_of }
import ./layouts { solve_by_layouts }
import ./random_pictures { RealSide, blotchy, with_some_givens }

test "half a round that decides nothing is left out" {
  steps = steps_of(Puzzle(design_of(".#. .#.")))
  expect steps.map(step => (step.round, step.lines, step.settled.size)) == [(1, :columns, 6)]
}

test "each step lists just the cells that it decides, and the last ends where the model does" (
  width: RealSide,
  height: RealSide,
  seed: u32,
) {
  set_time_limit(2m)
  picture = blotchy(width, height, seed)
  cells = List.filled_by(width * height, at => Cell { x: at % width, y: at / width })
  for design in [Design(picture), with_some_givens(picture, seed)] {
    var known = design.printed(), round = 0
    for step in steps_of(Puzzle(design)) {
      expect not step.settled.is_empty()
      expect step.settled == cells.filter(cell => step.marks.at(cell) != known.at(cell))
      (known, round) = (step.marks, step.round)
    }

    expected = solve_by_layouts(design)
    expect known.rows == expected.known and round == expected.rounds.size
  }
}
