// Finds the single-cell changes that help, by making each one and solving the puzzle again.
import ./grid { Cell }
import ./picture { Picture, flipped }
import ./puzzle { Puzzle }

// Flipping `cell` leaves `left` cells undecided.
pub data Suggestion { cell: Cell, left: Int }

pub fn undecided_in(picture: Picture) -> Int {
  // The claims below count with this too, so a slip here would otherwise change both sides.
  claim any puzzle: Puzzle { puzzle.picture == picture and result == puzzle.undecided() }

  Puzzle(picture).undecided()
}

// The change leaves as many cells undecided as it says, and that's fewer than before.
pub spec fn Suggestion.helps(self, picture: Picture) -> Bool {
  picture.has(@cell)
    and @left == undecided_in(flipped(picture, @cell))
    and @left < undecided_in(picture)
}

// No change that helps is left out, and those that help most come first.
spec fn is_full_ranking(suggestions: [Suggestion], picture: Picture) -> Bool {
  (every y in 0..picture.height { covers_row(suggestions, picture, y, picture.width) })
    and every at in 1..suggestions.size { suggestions[at - 1].left <= suggestions[at].left }
}

spec fn has_no_repeats(suggestions: [Suggestion]) -> Bool {
  every cell: Cell {
    suggestions.count(suggestion => suggestion.cell == cell) <= 1
  }
}

// A search takes a while, so its answer remembers which picture it was about.
pub type Advice { picture: Picture, suggestions: List<Suggestion> }
  claim every suggestion in @suggestions { suggestion.helps(@picture) }
  claim is_full_ranking(@suggestions, @picture)
  claim has_no_repeats(@suggestions)

pub fn Advice.search(picture: Picture) -> Advice {
  claim result.picture == picture
  claim terminates
  claim never panics

  before = undecided_in(picture)
  var suggestions = List<Suggestion>()
  for y in 0..picture.height {
    invariant every done in 0..y { covers_row(suggestions, picture, done, picture.width) }

    for x in 0..picture.width {
      // The part of this row that's been tried is covered too.
      invariant covers_row(suggestions, picture, y, x)
      invariant every other: Cell {
        suggestions.count(suggestion => suggestion.cell == other)
          <= if (other.y, other.x) < (y, x) { 1 } else { 0 }
      }

      cell = Cell { x, y }
      left = undecided_in(flipped(picture, cell))
      if left < before { suggestions.push(Suggestion { cell, left }) }
    }
  }

  prove every suggestion in suggestions { picture.has(suggestion.cell) }
  suggestions.sort_by(suggestion => (suggestion.left, damage(picture, suggestion.cell)))
  Advice { picture, suggestions }
}

// Among the first `count` cells of this row, each change that helps is suggested.
spec fn covers_row(suggestions: [Suggestion], picture: Picture, y: Int, count: Int) -> Bool {
  every cell: Cell {
    if picture.has(cell)
        and cell.y == y
        and cell.x < count
        and undecided_in(flipped(picture, cell)) < undecided_in(picture) {
      any suggestion in suggestions { suggestion.cell == cell }
    }
  }
}

// The suggestions, best first. It's none if the picture has changed since the search.
pub fn Advice.about(self, picture: Picture) -> List<Suggestion>? {
  claim if result is some(suggestions) {
    every suggestion in suggestions { suggestion.helps(picture) }
  }

  claim if result is some(suggestions) { is_full_ranking(suggestions, picture) }
  claim if result is some(suggestions) { has_no_repeats(suggestions) }
  claim (result is none) == (@picture != picture)

  if @picture == picture { copy @suggestions } else { none }
}

// Of two changes that help equally, the better is the one that shows less. So a change costs 1 for
// each neighbor that it would no longer match, and 2 more if it takes away something painted.
fn damage(picture: Picture, cell: Cell) -> Int {
  is_filled = picture.at(cell)
  unmatched =
    cell.neighbors().count(other => (picture.has(other) and picture.at(other)) == is_filled)
  if is_filled { unmatched + 2 } else { unmatched }
}
