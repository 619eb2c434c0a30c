// A slow, plain solver to compare the real one with. It goes a cell at a time, and finds what a
// line decides by trying every way to finish it.
import random

import ./clue { clue_of }
import ./design { Design }
import ./grid { Grid, Side }
import ./helpers { settle_by_trial }
import ./layouts { known_at_first }
import ./line { Mark }
import ./picture { Picture }

// The model takes twice as long for each extra cell in a line.
pub type ShortSide = Int where 2 <= it <= 7

// Real puzzles have sides like these. layouts.tests has a model for them.
pub type RealSide = Int where 10 <= it <= 25

pub data Outcome { rows: List<List<Mark>>, rounds: Int, undecided: Int }

pub fn solve_by_trial(design: Design) -> Outcome {
  picture = design.picture
  var rows = known_at_first(design)
  var rounds = 0
  loop {
    before = copy rows
    for y, painted in picture.rows { rows[y] = settle_by_trial(clue_of(painted), rows[y]) }
    for x in 0..picture.width {
      wanted = clue_of(picture.rows.map(row => row[x]))
      for y, mark in settle_by_trial(wanted, rows.map(row => row[x])) { rows[y][x] = mark }
    }

    if rows == before { break }
    rounds += 1
  }

  undecided = rows.sum(row => row.count(mark => mark == :undecided))
  Outcome { rows, rounds, undecided }
}

pub fn speckled(width: Side, height: Side, seed: u32, percent: Int = 45) -> Picture {
  var numbers = random.new(seed)
  cells = List.filled_by(width * height, _ => numbers.below(100) < percent)
  Grid.filled_by(width, height, (x, y) => cells[y * width + x])
}

// A few overlapping discs and some specks. Like a drawing, it has long runs and loose ends.
pub fn blotchy(width: Side, height: Side, seed: u32) -> Picture {
  var numbers = random.new(seed)
  discs = List.filled_by(
    5,
    _ => (numbers.below(width), numbers.below(height), numbers.below(width * height / 8 + 1)),
  )
  specks = speckled(width, height, seed, percent: 4)
  Grid.filled_by(width, height, (x, y) => {
    specks.rows[y][x]
      or discs.any(((left, top, reach)) => (x - left).pow(2) + (y - top).pow(2) <= reach)
  })
}

pub fn with_some_givens(picture: Picture, seed: u32, percent: Int = 5) -> Design {
  Design.of(picture, speckled(picture.width, picture.height, ~seed, percent: percent))
}
