import ./helpers { design_of, giving }
import ./grid { Grid }
import ./layouts { solve_by_layouts }
import ./model { RealSide, blotchy, solve_by_trial, speckled, with_some_givens }
import ./picture { flipped }
import ./samples

test "every change that helps is suggested, best first" (seed: u32) {
  picture = speckled(4, 3, seed)
  before = solve_by_trial(Design(picture)).undecided
  expected = (picture.cells_with(true) + picture.cells_with(false))
    .map(cell => Suggestion {
      cell,
      left: solve_by_trial(Design(flipped(picture, cell))).undecided,
    })
    .filter(suggestion => suggestion.left < before)

  found = Advice.search(Design(picture)).suggestions
  expect Set.of(found) == Set.of(expected) and found.size == expected.size
  expect found.map(it => it.left) == expected.map(it => it.left).sorted()
}

// Returns the suggestions, once they've been compared with the model's.
fn expect_same_advice(design: Design) -> List<Suggestion> {
  picture = design.picture
  before = solve_by_layouts(design).undecided()
  var expected = List<Suggestion>()
  for y in 0..picture.height {
    for x in 0..picture.width {
      changed = Grid.filled_by(
        picture.width,
        picture.height,
        (column, row) => picture.rows[row][column] != (column == x and row == y),
      )
      left = solve_by_layouts(Design.of(changed, design.mask())).undecided()
      if left < before { expected.push(Suggestion { cell: Cell { x, y }, left }) }
    }
  }

  found = Advice.search(design).about(design) else panic("it's about this picture")
  expect found.sorted_by(it => (it.cell.y, it.cell.x)) == expected
  expect found.map(it => it.left) == expected.map(it => it.left).sorted()
  found
}

test "the suggestions agree with listing the layouts, at real sizes" (
  width: RealSide,
  height: RealSide,
  seed: u32,
) {
  set_time_limit(2m)
  _ = expect_same_advice(Design(blotchy(width, height, seed)))
}

test "and on stuck puzzles that are drawn, noisy, wide, tall and of the largest size" {
  set_time_limit(2m)
  picture = each(
    samples.teacup,
    speckled(15, 15, 4, percent: 50),
    blotchy(25, 10, 6),
    blotchy(10, 25, 0),
    blotchy(25, 25, 5),
  )
  expect not expect_same_advice(Design(picture)).is_empty()
}

test "and with givens, which stay given when they're flipped" (seed: u32) {
  set_time_limit(2m)
  _ = expect_same_advice(with_some_givens(speckled(9, 8, seed, percent: 30), seed))
}

test "with one curl of the teacup's steam given, 16 changes help, and the best five settle all" {
  found = expect_same_advice(giving(samples.teacup, [(4, 0)]))
  expect found.size == 16 and found[..5].all(suggestion => suggestion.left == 0)
}

test "a change that joins the drawing comes before one that leaves a speck" {
  best = Advice.search(design_of("#... .#.. .... ....")).suggestions[0]
  expect best.left == 0 and best.cell.x < 2 and best.cell.y < 2
}

test "advice about one picture isn't given for another" {
  advice = Advice.search(design_of("#. .#"))
  expect advice.about(design_of("#. .#"))?.size == 4
  expect advice.about(design_of(".# #.")) is none
  expect advice.about(design_of("X. .#")) is none
}
