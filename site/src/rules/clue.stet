// A clue gives the lengths of the filled runs in one row or column.
part proofs/clue

pub type Clue = List<Size>

// What a clue has to say: cut the line at every blank cell, and measure the pieces that are left.
pub spec fn runs(line: [Bool]) -> [Int] { piece_sizes(line).filter(size => size > 0) }

spec fn piece_sizes(line: [Bool]) -> [Int] {
  line.split_where(is_filled => not is_filled).map(piece => Int(piece.size))
}

pub fn clue_of(line: [Bool]) -> Clue {
  claim result == runs(line)

  // No painted cell is left out or counted twice.
  claim result.sum() == line.count(is_filled => is_filled)

  var clue = Clue(), run: Size = 0
  for at, is_filled in line {
    invariant clue == ended_pieces(line[..at]).filter(size => size > 0)
    invariant run == open_piece(line[..at])

    if is_filled {
      run += 1
    } else if run > 0 {
      clue.push(run)
      run = 0
    }
  }

  proof pieces_from_the_left(line)
  if run > 0 { clue.push(run) }
  clue
}
