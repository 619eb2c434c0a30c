// Finds the changes that help, by making each one and solving the puzzle again.
import ./change { Change }
import ./design { Design }
import ./grid { Cell }
import ./picture { Picture }
import ./puzzle { Puzzle }

// Making the change leaves `left` cells undecided.
pub data Suggestion { change: Change, left: Int }

pub fn undecided_in(design: Design) -> Int {
  // The claims below count with this too, so a slip here would otherwise change both sides.
  claim any puzzle: Puzzle { puzzle.design == design and result == puzzle.undecided() }

  Puzzle(design).undecided()
}

// The change is one that the pen would make. It leaves as many cells undecided as it says, and
// that's fewer than before.
pub spec fn Suggestion.helps(self, design: Design, is_mirrored: Bool) -> Bool {
  @change.fits(design.picture)
    and @change == Change.at(design.picture, @change.cell, is_mirrored)
    and @left == undecided_in(@change.applied_to(design))
    and @left < undecided_in(design)
}

// No change that helps is left out, and those that help most come first.
spec fn is_full_ranking(suggestions: [Suggestion], design: Design, is_mirrored: Bool) -> Bool {
  (every y in 0..design.picture.height {
    covers_row(suggestions, design, is_mirrored, y, design.picture.width)
  }) and every at in 1..suggestions.size { suggestions[at - 1].left <= suggestions[at].left }
}

spec fn has_no_repeats(suggestions: [Suggestion]) -> Bool {
  every cell: Cell {
    suggestions.count(suggestion => suggestion.change.cell == cell) <= 1
  }
}

spec fn is_symmetric(picture: Picture) -> Bool {
  every y in 0..picture.height {
    every x in 0..picture.width { picture.rows[y][x] == picture.rows[y][picture.width - 1 - x] }
  }
}

// A search takes a while, so its answer remembers which picture and givens it was about, and
// whether Mirror was on.
pub type Advice { design: Design, is_mirrored: Bool, suggestions: List<Suggestion> }
  claim every suggestion in @suggestions { suggestion.helps(@design, @is_mirrored) }
  claim is_full_ranking(@suggestions, @design, @is_mirrored)
  claim has_no_repeats(@suggestions)

pub fn Advice.search(design: Design, is_mirrored: Bool) -> Advice {
  claim result.design == design and result.is_mirrored == is_mirrored
  claim terminates
  claim never panics

  before = undecided_in(design)
  var suggestions = List<Suggestion>()
  for y in 0..design.picture.height {
    invariant every done in 0..y {
      covers_row(suggestions, design, is_mirrored, done, design.picture.width)
    }

    for x in 0..design.picture.width {
      // The part of this row that's been tried is covered too.
      invariant covers_row(suggestions, design, is_mirrored, y, x)
      invariant every other: Cell {
        suggestions.count(suggestion => suggestion.change.cell == other)
          <= if (other.y, other.x) < (y, x) { 1 } else { 0 }
      }

      cell = Cell { x, y }
      change = Change.at(design.picture, cell, is_mirrored)

      // A pair has already been tried, from its left cell.
      if change.cell != cell { continue }
      left = undecided_in(change.applied_to(design))
      if left < before { suggestions.push(Suggestion { change, left }) }
    }
  }

  prove every suggestion in suggestions { suggestion.change.fits(design.picture) }
  suggestions.sort_by(suggestion => (suggestion.left, damage(design.picture, suggestion.change)))
  Advice { design, is_mirrored, suggestions }
}

// Among the first `count` cells of this row, each change that helps is suggested.
spec fn covers_row(
  suggestions: [Suggestion],
  design: Design,
  is_mirrored: Bool,
  y: Int,
  count: Int,
) -> Bool {
  every cell: Cell {
    if design.picture.has(cell) and cell.y == y and cell.x < count {
      change = Change.at(design.picture, cell, is_mirrored)
      if undecided_in(change.applied_to(design)) < undecided_in(design) {
        any suggestion in suggestions { suggestion.change == change }
      }
    }
  }
}

// The suggestions, best first. It's none if the picture, its givens or Mirror have changed since
// the search.
pub fn Advice.about(self, design: Design, is_mirrored: Bool) -> List<Suggestion>? {
  claim if result is some(suggestions) {
    every suggestion in suggestions { suggestion.helps(design, is_mirrored) }
  }

  claim if result is some(suggestions) { is_full_ranking(suggestions, design, is_mirrored) }
  claim if result is some(suggestions) { has_no_repeats(suggestions) }

  // Mirror never makes an even picture lopsided, and without it a suggestion is always one cell.
  claim if result is some(suggestions) and is_mirrored and is_symmetric(design.picture) {
    every suggestion in suggestions { is_symmetric(suggestion.change.applied_to(design).picture) }
  }

  claim if result is some(suggestions) and not is_mirrored {
    every suggestion in suggestions { suggestion.change.partner is none }
  }

  claim (result is none) == (@design != design or @is_mirrored != is_mirrored)

  if @design == design and @is_mirrored == is_mirrored { copy @suggestions } else { none }
}

// Of two changes that help equally, the better is the one that shows less. So each of its cells
// costs 1 for each neighbor that it would no longer match, and 2 more if it takes away something
// painted.
fn damage(picture: Picture, change: Change) -> Int {
  (cells, is_filled) = (change.cells(), picture.at(change.cell))
  unmatched = cells
    .flat_map(cell => cell.neighbors())
    .count(
      other => not cells.has(other) and (picture.has(other) and picture.at(other)) == is_filled
    )
  if is_filled { unmatched + 2 * cells.size } else { unmatched }
}
