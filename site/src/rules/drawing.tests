import ./grid { Grid, Side }
import ./random_pictures { speckled }

test "no clue is cut off, even a checkerboard's" (width: Side, height: Side, seed: u32) {
  checkerboard = Grid.filled_by(width, height, (x, y) => (x + y) % 2 == 0)
  for picture in [checkerboard, speckled(width, height, seed, percent: 85)] {
    clues = Clues.of(picture)
    for frame in [Frame.roomy(clues), Frame.snug(clues)] {
      for y, clue in clues.rows { expect row_labels(clue, y)[0].x - 6 > frame.left }
      for x, clue in clues.columns { expect column_labels(clue, x)[0].y - 6 > frame.top }
    }
  }
}

test "a clue's numbers lead in order up to its own line" {
  expect row_labels([12, 3], 2)
    == [Label { number: 12, x: -24, y: 50 }, Label { number: 3, x: -9, y: 50 }]
  expect column_labels([12, 3], 1)
    == [Label { number: 12, x: 30, y: -23 }, Label { number: 3, x: 30, y: -10 }]
}

test "heavy lines come after every fifth cell" {
  clues = Clues.of(speckled(12, 6, 0))
  expect grid_lines(clues, 5) == "M0 0H240V120H0z" + "M100 0V120M200 0V120" + "M0 100H240"
}
