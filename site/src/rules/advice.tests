import ./grid { Grid }
import ./helpers { design_of, giving, picture_of, snowman }
import ./layouts { solve_by_layouts }
import ./picture { flipped }
import ./random_pictures { RealSide, ShortSide, blotchy, speckled, with_some_givens }
import ./samples
import ./trial { solve_by_trial }

test "every change that helps is suggested, best first" (seed: u32) {
  picture = speckled(4, 3, seed)
  before = solve_by_trial(Design(picture)).undecided
  expected = (picture.cells_with(true) + picture.cells_with(false))
    .map(cell => Suggestion {
      change: Change { cell },
      left: solve_by_trial(Design(flipped(picture, cell))).undecided,
    })
    .filter(suggestion => suggestion.left < before)

  found = Advice.search(Design(picture), is_mirrored: false).suggestions
  expect Set.of(found) == Set.of(expected) and found.size == expected.size
  expect found.map(it => it.left) == expected.map(it => it.left).sorted()
}

fn difference(before: Picture, after: Picture) -> Change {
  cells = Grid
    .filled_by(before.width, before.height, (x, y) => before.rows[y][x] != after.rows[y][x])
    .cells_with(true)
  Change { cell: cells[0], partner: cells.get(1) }
}

// Returns the suggestions, once they've been compared with the model's.
fn expect_same_advice(design: Design, is_mirrored: Bool = false) -> List<Suggestion> {
  picture = design.picture
  before = solve_by_layouts(design).undecided()
  var expected = List<Suggestion>()
  for y in 0..picture.height {
    for x in 0..picture.width {
      painted = if is_mirrored { [x, picture.width - 1 - x] } else { [x, x] }
      changed = Grid.filled_by(picture.width, picture.height, (column, row) => {
        if row == y and painted.has(column) {
          not picture.rows[y][x]
        } else {
          picture.rows[row][column]
        }
      })

      left = solve_by_layouts(Design.of(changed, design.mask())).undecided()
      suggestion = Suggestion { change: difference(picture, changed), left }
      if left < before and not expected.has(suggestion) { expected.push(suggestion) }
    }
  }

  found = Advice.search(design, is_mirrored).about(design, is_mirrored)
    else panic("it's about this picture")
  expect found.sorted_by(it => (it.change.cell.y, it.change.cell.x)) == expected
  expect found.map(it => it.left) == expected.map(it => it.left).sorted()
  found
}

test "the suggestions agree with listing the layouts, at real sizes" (
  width: RealSide,
  height: RealSide,
  seed: u32,
) {
  set_time_limit(2m)
  _ = expect_same_advice(Design(blotchy(width, height, seed)))
}

test "the suggestions agree with listing the layouts, on drawn, noisy, wide, tall and huge puzzles" {
  set_time_limit(2m)
  picture = each(
    samples.teacup,
    speckled(15, 15, 4, percent: 50),
    blotchy(25, 10, 6),
    blotchy(10, 25, 0),
    blotchy(25, 25, 5),
  )
  expect not expect_same_advice(Design(picture)).is_empty()
}

test "the suggestions agree with listing the layouts, where a flipped given stays given" (
  seed: u32,
) {
  set_time_limit(2m)
  _ = expect_same_advice(with_some_givens(speckled(9, 8, seed, percent: 30), seed))
}

test "with one curl of the teacup's steam given, 16 changes help, and the best five settle all" {
  found = expect_same_advice(giving(samples.teacup, [(4, 0)]))
  expect found.size == 16 and found[..5].all(suggestion => suggestion.left == 0)
}

test "a change that joins the drawing comes before one that leaves a speck" {
  best = Advice.search(design_of("#... .#.. .... ...."), is_mirrored: false).suggestions[0]
  expect best.left == 0 and best.change.cell.x < 2 and best.change.cell.y < 2
}

test "advice about one picture isn't given for another" {
  advice = Advice.search(design_of("#. .#"), is_mirrored: false)
  expect advice.about(design_of("#. .#"), is_mirrored: false)?.size == 4
  expect advice.about(design_of(".# #."), is_mirrored: false) is none
  expect advice.about(design_of("X. .#"), is_mirrored: false) is none
}

test "advice isn't given once Mirror has been switched" {
  (design, is_mirrored) = (design_of("#. .#"), each(true, false))
  expect Advice.search(design, is_mirrored).about(design, not is_mirrored) is none
}

test "mirrored suggestions agree with listing the layouts, on lopsided pictures with givens" (
  width: ShortSide,
  height: ShortSide,
  seed: u32,
) {
  _ = expect_same_advice(
    with_some_givens(speckled(width, height, seed, percent: 30), seed),
    is_mirrored: true,
  )
}

test "mirrored suggestions agree with listing the layouts, on stuck puzzles of real sizes" {
  set_time_limit(2m)
  picture = each(samples.teacup, blotchy(10, 25, 0), blotchy(25, 25, 5))
  expect not expect_same_advice(Design(picture), is_mirrored: true).is_empty()
}

test "with Mirror on, no suggestion leaves the snowman lopsided" {
  design = Design(snowman)
  found = expect_same_advice(design, is_mirrored: true)
  expect not found.is_empty()
  for suggestion in found {
    expect suggestion.change.applied_to(design).picture.rows.all(row => row == row.reversed())
  }
}

test "a pair shows as much as both of its cells, which still match each other if they touch" {
  picture = picture_of(".... #... .##.")
  costs = [(0, 0), (1, 0), (1, 2)].map(
    ((x, y)) => damage(picture, Change.at(picture, Cell { x, y }, true))
  )
  expect costs == [3 + 4, 3 + 3, 2 + 2]
}
