// Reasoning about one row or column, from its clue and the cells that are already known.
import ./pattern { Pattern, Places, has, place_after }

part proofs/line
part proofs/witness

// What's known about a cell.
pub type Mark = undecided | filled | blank

pub table allows(mark: Mark, is_filled: Bool) -> Bool {
  :filled | false => false
  :blank  | true  => false
  _       | _     => true
}

pub spec fn agrees(marks: [Mark], line: [Bool]) -> Bool {
  marks.size == line.size and every at in 0..line.size { allows(marks[at], line[at]) }
}

// This line is one way to finish the marks so that they fit the clue.
pub spec fn is_possible(clue: Pattern, marks: [Mark], line: [Bool]) -> Bool {
  clue.fits(line) and agrees(marks, line)
}

pub spec fn could_be(clue: Pattern, marks: [Mark], at: Int, is_filled: Bool) -> Bool {
  any line: List<Bool> { is_possible(clue, marks, line) and line.get(at) == is_filled }
}

// Decides each cell that's the same in every possible line.
pub fn settle(clue: Pattern, marks: [Mark]) -> List<Mark> {
  claim result.size == marks.size
  claim every at in 0..marks.size { marks[at] == :undecided or result[at] == marks[at] }

  // It never guesses: a line that was possible still is.
  claim every line: List<Bool> {
    if is_possible(clue, marks, line) { agrees(result, line) }
  }

  // It misses nothing: a cell that's left undecided could go either way. The pattern of any real
  // line is tight.
  claim every at in 0..marks.size {
    if clue.is_tight() and result[at] == :undecided {
      could_be(clue, marks, at, true) and could_be(clue, marks, at, false)
    }
  }

  ahead = reachable(clue, marks)
  behind = finishable(clue, marks)
  settled =
    List.filled_by(marks.size, at => decide(clue, marks[at], ahead[at + 1] & behind[at + 1]))
  prove every line: List<Bool> {
    if is_possible(clue, marks, line) { agrees(settled, line) }
  } by {
    line_stays_possible(clue, marks, ahead, behind, line)
  }

  prove every at in 0..marks.size {
    if clue.is_tight() and settled[at] == :undecided {
      could_be(clue, marks, at, true) and could_be(clue, marks, at, false)
    }
  } by {
    place_has_a_line(clue, marks, ahead, behind, at, true)
    place_has_a_line(clue, marks, ahead, behind, at, false)
  }

  settled
}

// The mark for a cell that has to be at one of these places in the pattern.
fn decide(clue: Pattern, mark: Mark, places: Places) -> Mark {
  if mark != :undecided { return mark }
  if clue.only(places, true) == 0 { return :blank }
  if clue.only(places, false) == 0 { return :filled }
  :undecided
}

// For each number of cells, where a walk can be once it has read that many.
fn reachable(clue: Pattern, marks: [Mark]) -> List<Places> {
  claim is_reachable(clue, marks, result)

  var places = List.filled(marks.size + 1, pattern.start)
  for at, mark in marks {
    places[at + 1] = matching(clue, clue.after(places[at]), mark)
  }

  places
}

// For each number of cells, the places from which a walk can read the rest and reach the end.
fn finishable(clue: Pattern, marks: [Mark]) -> List<Places> {
  claim is_finishable(clue, marks, result)

  var places = List.filled(marks.size + 1, clue.ends())
  for at, mark in reverse marks {
    places[at] = clue.before(matching(clue, places[at + 1], mark))
  }

  places
}

fn matching(clue: Pattern, places: Places, mark: Mark) -> Places {
  if mark == :undecided { places } else { clue.only(places, mark == :filled) }
}
