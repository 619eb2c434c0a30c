// Makes pictures for tests from a seed.
import random

import ./design { Design }
import ./grid { Grid, Side }
import ./picture { Picture }

// The solver in trial.tests takes twice as long for each extra cell in a line.
pub type ShortSide = Int where 2 <= it <= 7

// Real puzzles have sides like these. The solver in layouts.tests is quick enough for them.
pub type RealSide = Int where 10 <= it <= 25

pub fn speckled(width: Side, height: Side, seed: u32, percent: Int = 45) -> Picture {
  var numbers = random.new(seed)
  cells = List.filled_by(width * height, _ => numbers.below(100) < percent)
  Grid.filled_by(width, height, (x, y) => cells[y * width + x])
}

// A few overlapping discs and some specks. Like a drawing, it has long runs and loose ends.
pub fn blotchy(width: Side, height: Side, seed: u32) -> Picture {
  var numbers = random.new(seed)
  discs = List.filled_by(
    5,
    _ => (numbers.below(width), numbers.below(height), numbers.below(width * height / 8 + 1)),
  )
  specks = speckled(width, height, seed, percent: 4)
  Grid.filled_by(width, height, (x, y) => {
    specks.rows[y][x]
      or discs.any(((left, top, reach)) => (x - left).pow(2) + (y - top).pow(2) <= reach)
  })
}

pub fn with_some_givens(picture: Picture, seed: u32, percent: Int = 5) -> Design {
  Design.of(picture, speckled(picture.width, picture.height, ~seed, percent: percent))
}
