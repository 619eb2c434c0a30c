// Finds the single-cell changes that help, by making each one and solving the puzzle again.
import ./design { Design }
import ./grid { Cell }
import ./picture { Picture }
import ./puzzle { Puzzle }

// Flipping `cell` leaves `left` cells undecided.
pub data Suggestion { cell: Cell, left: Int }

pub fn undecided_in(design: Design) -> Int {
  // The claims below count with this too, so a slip here would otherwise change both sides.
  claim any puzzle: Puzzle { puzzle.design == design and result == puzzle.undecided() }

  Puzzle(design).undecided()
}

// The change leaves as many cells undecided as it says, and that's fewer than before.
pub spec fn Suggestion.helps(self, design: Design) -> Bool {
  design.picture.has(@cell)
    and @left == undecided_in(design.flipped(@cell))
    and @left < undecided_in(design)
}

// No change that helps is left out, and those that help most come first.
spec fn is_full_ranking(suggestions: [Suggestion], design: Design) -> Bool {
  (every y in 0..design.picture.height { covers_row(suggestions, design, y, design.picture.width) })
    and every at in 1..suggestions.size { suggestions[at - 1].left <= suggestions[at].left }
}

spec fn has_no_repeats(suggestions: [Suggestion]) -> Bool {
  every cell: Cell {
    suggestions.count(suggestion => suggestion.cell == cell) <= 1
  }
}

// A search takes a while, so its answer remembers which picture and givens it was about.
pub type Advice { design: Design, suggestions: List<Suggestion> }
  claim every suggestion in @suggestions { suggestion.helps(@design) }
  claim is_full_ranking(@suggestions, @design)
  claim has_no_repeats(@suggestions)

pub fn Advice.search(design: Design) -> Advice {
  claim result.design == design
  claim terminates
  claim never panics

  before = undecided_in(design)
  var suggestions = List<Suggestion>()
  for y in 0..design.picture.height {
    invariant every done in 0..y { covers_row(suggestions, design, done, design.picture.width) }

    for x in 0..design.picture.width {
      // The part of this row that's been tried is covered too.
      invariant covers_row(suggestions, design, y, x)
      invariant every other: Cell {
        suggestions.count(suggestion => suggestion.cell == other)
          <= if (other.y, other.x) < (y, x) { 1 } else { 0 }
      }

      cell = Cell { x, y }
      left = undecided_in(design.flipped(cell))
      if left < before { suggestions.push(Suggestion { cell, left }) }
    }
  }

  prove every suggestion in suggestions { design.picture.has(suggestion.cell) }
  suggestions.sort_by(suggestion => (suggestion.left, damage(design.picture, suggestion.cell)))
  Advice { design, suggestions }
}

// Among the first `count` cells of this row, each change that helps is suggested.
spec fn covers_row(suggestions: [Suggestion], design: Design, y: Int, count: Int) -> Bool {
  every cell: Cell {
    if design.picture.has(cell)
        and cell.y == y
        and cell.x < count
        and undecided_in(design.flipped(cell)) < undecided_in(design) {
      any suggestion in suggestions { suggestion.cell == cell }
    }
  }
}

// The suggestions, best first. It's none if the picture or its givens have changed since the
// search.
pub fn Advice.about(self, design: Design) -> List<Suggestion>? {
  claim if result is some(suggestions) {
    every suggestion in suggestions { suggestion.helps(design) }
  }

  claim if result is some(suggestions) { is_full_ranking(suggestions, design) }
  claim if result is some(suggestions) { has_no_repeats(suggestions) }
  claim (result is none) == (@design != design)

  if @design == design { copy @suggestions } else { none }
}

// Of two changes that help equally, the better is the one that shows less. So a change costs 1 for
// each neighbor that it would no longer match, and 2 more if it takes away something painted.
fn damage(picture: Picture, cell: Cell) -> Int {
  is_filled = picture.at(cell)
  unmatched =
    cell.neighbors().count(other => (picture.has(other) and picture.at(other)) == is_filled)
  if is_filled { unmatched + 2 } else { unmatched }
}
