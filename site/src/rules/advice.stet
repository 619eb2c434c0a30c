// Finds the single-cell changes that help, by making each one and solving the puzzle again.
import ./grid { Cell }
import ./picture { Picture, flipped }
import ./puzzle { Puzzle }

// Flipping `cell` leaves `left` cells undecided.
pub data Suggestion { cell: Cell, left: Int }

pub fn undecided_in(picture: Picture) -> Int { Puzzle(picture).undecided() }

// The change leaves as many cells undecided as it says, and that's fewer than before.
pub spec fn Suggestion.helps(self, picture: Picture) -> Bool {
  picture.has(@cell)
    and @left == undecided_in(flipped(picture, @cell))
    and @left < undecided_in(picture)
}

// A search takes a while, so its answer remembers which picture it was about.
pub type Advice { picture: Picture, suggestions: List<Suggestion> }
  claim every suggestion in @suggestions { suggestion.helps(@picture) }

pub fn Advice.search(picture: Picture) -> Advice {
  before = undecided_in(picture)
  var suggestions = List<Suggestion>()
  for y in 0..picture.height {
    for x in 0..picture.width {
      cell = Cell { x, y }
      left = undecided_in(flipped(picture, cell))
      if left < before { suggestions.push(Suggestion { cell, left }) }
    }
  }

  suggestions.sort_by(suggestion => (suggestion.left, damage(picture, suggestion.cell)))
  Advice { picture, suggestions }
}

// The suggestions, best first. It's none if the picture has changed since the search.
pub fn Advice.about(self, picture: Picture) -> List<Suggestion>? {
  claim if result is some(suggestions) {
    every suggestion in suggestions { suggestion.helps(picture) }
  }

  if @picture == picture { copy @suggestions } else { none }
}

// Of two changes that help equally, the better is the one that shows less. So a change costs 1 for
// each neighbor that it would no longer match, and 2 more if it takes away something painted.
fn damage(picture: Picture, cell: Cell) -> Int {
  is_filled = picture.at(cell)
  unmatched =
    cell.neighbors().count(other => (picture.has(other) and picture.at(other)) == is_filled)
  if is_filled { unmatched + 2 } else { unmatched }
}
