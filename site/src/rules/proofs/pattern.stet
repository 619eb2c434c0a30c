part of pattern

pub spec fn has(places: Places, place: Int) -> Bool {
  0 <= place < 32 and (places >> place) & 1 == 1
}

spec fn solid(size: Int) -> [Bool] {
  claim result.size == max(size, 0)
  claim every i in 0..result.size { result[i] }

  if size <= 0 { [] } else { solid(size - 1) + [true] }
}

pub spec fn spelled(clue: [Int]) -> [Bool] {
  claim result.last() == false

  run = clue.last() else return [false]
  spelled(clue[..clue.size - 1]) + solid(run) + [false]
}

pub spec fn Pattern.spells(self, cells: [Bool]) -> Bool {
  @size == cells.size and every place in 0..cells.size { has(@filled, place) == cells[place] }
}

// This is the pattern of the line's clue.
pub spec fn Pattern.fits(self, line: [Bool]) -> Bool { @spells(spelled(runs(line))) }

// The line, with a gap put in front, and each gap squeezed to one cell.
spec fn squeezed(line: [Bool]) -> [Bool] {
  claim result.last() == (line.last() else false)
  claim result.size <= line.size + 1

  cell = line.last() else return [false]
  before = squeezed(line[..line.size - 1])
  if cell or before.last() == true { before + [cell] } else { before }
}

// Where a line's walk is after `count` cells.
pub spec fn place_after(line: [Bool], count: Int) -> Int {
  opaque

  require 0 <= count <= line.size

  squeezed(line[..count]).size - 1
}

pub spec fn Pattern.allows_step(self, line: [Bool], at: Int) -> Bool {
  require 0 <= at < line.size

  (from, to) = (place_after(line, at), place_after(line, at + 1))
  0 <= from
    and to < 31
    and has(@filled, to) == line[at]
    and (to == from + 1 or (to == from and not line[at]))
}

pub spec fn Pattern.is_walked_by(self, line: [Bool]) -> Bool {
  place_after(line, 0) == 0
    and @size - 2 <= place_after(line, line.size) < @size
    and 0 <= place_after(line, line.size)
    and every at in 0..line.size { @allows_step(line, at) }
}

// This is why the solver may reason about walks in place of lines.
pub proof fn line_walks_its_pattern(pattern: Pattern, line: [Bool]) {
  require pattern.fits(line)
  claim pattern.is_walked_by(line)

  squeezing_spells_the_clue(line)
  prove every at in 0..line.size { pattern.allows_step(line, at) } by {
    squeezing_keeps_a_prefix(line, at + 1)
  }
}

proof fn squeezing_keeps_a_prefix(line: [Bool], count: Int) {
  require 0 <= count <= line.size
  claim squeezed(line[..count]).is_prefix_of(squeezed(line))

  if count < line.size { squeezing_keeps_a_prefix(line[..line.size - 1], count) }
}

proof fn squeezing_spells_the_clue(line: [Bool]) {
  claim squeezed(line + [false]) == spelled(runs(line))

  clue.pieces_from_the_left(line)
  squeezing_spells_the_pieces(line + [false])
}

proof fn squeezing_spells_the_pieces(line: [Bool]) {
  claim squeezed(line)
    == spelled(clue.ended_pieces(line).filter(size => size > 0)) + solid(clue.open_piece(line))

  if line.size > 0 { squeezing_spells_the_pieces(line[..line.size - 1]) }
}

proof fn spelling_only_grows(clue: [Int], count: Int) {
  require 0 <= count <= clue.size
  claim spelled(clue[..count]).size <= spelled(clue).size

  if count < clue.size { spelling_only_grows(clue[..clue.size - 1], count) }
}

// A pattern is at most its line with a gap added at each end.
pub proof fn spelling_is_short(line: [Bool]) {
  claim spelled(runs(line)).size <= line.size + 2

  squeezing_spells_the_clue(line)
}
