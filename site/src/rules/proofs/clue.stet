part of clue

// The sizes of the pieces that a blank cell has ended.
pub spec fn ended_pieces(line: [Bool]) -> [Int] {
  is_filled = line.last() else return []
  before = line[..line.size - 1]
  if is_filled { ended_pieces(before) } else { ended_pieces(before) + [open_piece(before)] }
}

// The number of filled cells at the end of the line.
pub spec fn open_piece(line: [Bool]) -> Int {
  claim result >= 0

  if line.last() == true { open_piece(line[..line.size - 1]) + 1 } else { 0 }
}

pub proof fn pieces_from_the_left(line: [Bool]) {
  claim piece_sizes(line) == ended_pieces(line) + [open_piece(line)]

  if line.last() is some(last) {
    before = line[..line.size - 1]
    pieces_from_the_left(before)
    one_more_cell(before, last)
  }
}

// A filled cell lengthens the last piece, and a blank one begins a new piece.
proof fn one_more_cell(line: [Bool], cell: Bool) {
  decreases line.size

  spec sizes = piece_sizes(line)
  spec last = sizes.size - 1
  claim piece_sizes(line + [cell])
    == if cell { sizes[..last] + [sizes[last] + 1] } else { sizes + [0] }

  longer = line + [cell]
  if line.find_where(is_filled => not is_filled) is some(blank) {
    one_more_cell(line[blank + 1..], cell)
    first_piece(longer, blank)
  }
}

proof fn first_piece(line: [Bool], blank: Int) {
  require 0 <= blank < line.size and not line[blank]
  require every i in 0..blank { line[i] }
  claim piece_sizes(line) == [blank] + piece_sizes(line[blank + 1..])
}
