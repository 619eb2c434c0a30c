import ./helpers { picture_of }
import ./model { solve_by_trial, speckled }

test "every change that helps is suggested, best first" (seed: u32) {
  picture = speckled(4, 3, seed)
  before = solve_by_trial(picture).undecided
  expected = (picture.cells_with(true) + picture.cells_with(false))
    .map(cell => Suggestion { cell, left: solve_by_trial(flipped(picture, cell)).undecided })
    .filter(suggestion => suggestion.left < before)

  found = Advice.search(picture).suggestions
  expect Set.of(found) == Set.of(expected) and found.size == expected.size
  expect found.map(it => it.left) == expected.map(it => it.left).sorted()
}

test "a change that joins the drawing comes before one that leaves a speck" {
  best = Advice.search(picture_of("#... .#.. .... ....")).suggestions[0]
  expect best.left == 0 and best.cell.x < 2 and best.cell.y < 2
}

test "advice about one picture isn't given for another" {
  advice = Advice.search(picture_of("#. .#"))
  expect advice.about(picture_of("#. .#"))?.size == 4
  expect advice.about(picture_of(".# #.")) is none
}
