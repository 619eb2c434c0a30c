import ./helpers { picture_of }
import ./grid { Grid }
import ./layouts { solve_by_layouts }
import ./model { RealSide, blotchy, solve_by_trial, speckled }
import ./samples

test "every change that helps is suggested, best first" (seed: u32) {
  picture = speckled(4, 3, seed)
  before = solve_by_trial(picture).undecided
  expected = (picture.cells_with(true) + picture.cells_with(false))
    .map(cell => Suggestion { cell, left: solve_by_trial(flipped(picture, cell)).undecided })
    .filter(suggestion => suggestion.left < before)

  found = Advice.search(picture).suggestions
  expect Set.of(found) == Set.of(expected) and found.size == expected.size
  expect found.map(it => it.left) == expected.map(it => it.left).sorted()
}

// Returns the suggestions, once they've been compared with the model's.
fn expect_same_advice(picture: Picture) -> List<Suggestion> {
  before = solve_by_layouts(picture).undecided()
  var expected = List<Suggestion>()
  for y in 0..picture.height {
    for x in 0..picture.width {
      changed = Grid.filled_by(
        picture.width,
        picture.height,
        (column, row) => picture.rows[row][column] != (column == x and row == y),
      )
      left = solve_by_layouts(changed).undecided()
      if left < before { expected.push(Suggestion { cell: Cell { x, y }, left }) }
    }
  }

  found = Advice.search(picture).about(picture) else panic("it's about this picture")
  expect found.sorted_by(it => (it.cell.y, it.cell.x)) == expected
  expect found.map(it => it.left) == expected.map(it => it.left).sorted()
  found
}

test "the suggestions agree with listing the layouts, at real sizes" (
  width: RealSide,
  height: RealSide,
  seed: u32,
) {
  set_time_limit(2m)
  _ = expect_same_advice(blotchy(width, height, seed))
}

test "and on stuck puzzles that are drawn, noisy, wide, tall and of the largest size" {
  set_time_limit(2m)
  picture = each(
    samples.teacup,
    speckled(15, 15, 4, percent: 50),
    blotchy(25, 10, 6),
    blotchy(10, 25, 0),
    blotchy(25, 25, 5),
  )
  expect not expect_same_advice(picture).is_empty()
}

test "a change that joins the drawing comes before one that leaves a speck" {
  best = Advice.search(picture_of("#... .#.. .... ....")).suggestions[0]
  expect best.left == 0 and best.cell.x < 2 and best.cell.y < 2
}

test "advice about one picture isn't given for another" {
  advice = Advice.search(picture_of("#. .#"))
  expect advice.about(picture_of("#. .#"))?.size == 4
  expect advice.about(picture_of(".# #.")) is none
}
