import ./design { Design }
import ./grid { Side }
import ./layouts { solve_by_layouts }
import ./random_pictures { speckled, with_some_givens }

test "the scout agrees with listing the layouts, after any number of rounds" (
  width: Side,
  height: Side,
  seed: u32,
) {
  set_time_limit(2m)
  design = with_some_givens(speckled(width, height, seed), seed)
  cells = List.filled_by(4, at => Cell { x: at * (width - 1) / 3, y: (Int(seed) + at) % height })
  workings = cells.map(cell => {
    var mask = design.mask()
    mask.set(cell, true)
    solve_by_layouts(Design.of(design.picture, mask))
  })

  var scout = Scout(design.picture)
  for rounds in [2, 7, 1, width * height] {
    expected = workings.map(working => {
      known = working.rounds.get(rounds - 1)?.1 else working.known
      Int(known.flat_map(row => row).count(mark => mark == :undecided))
    })

    expect scout.left_with_each(design.printed(), cells, rounds) == expected
  }
}
