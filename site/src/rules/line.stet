// Reasoning about one row or column, from its clue and the cells that are already known.
import ./clue { Clue, runs }
import ./pattern { Pattern, Places, has, place_after, spelled }

part proofs/line
part proofs/witness

// What's known about a cell.
pub type Mark = undecided | filled | blank

pub table allows(mark: Mark, is_filled: Bool) -> Bool {
  :filled | false => false
  :blank  | true  => false
  _       | _     => true
}

pub spec fn agrees(marks: [Mark], line: [Bool]) -> Bool {
  marks.size == line.size and every at in 0..line.size { allows(marks[at], line[at]) }
}

// This line is one way to finish the marks so that its runs are those of the clue.
pub spec fn finishes(clue: Clue, marks: [Mark], line: [Bool]) -> Bool {
  clue == runs(line) and agrees(marks, line)
}

pub spec fn can_finish(clue: Clue, marks: [Mark]) -> Bool {
  any line: List<Bool> { finishes(clue, marks, line) }
}

pub spec fn can_finish_with(clue: Clue, marks: [Mark], at: Int, is_filled: Bool) -> Bool {
  any line: List<Bool> { finishes(clue, marks, line) and line.get(at) == is_filled }
}

// `after` is all that the clue and `before` tell a reader, and no more. It allows a cell a value
// just when some way to finish the line gives it that value.
pub spec fn is_deduced(clue: Clue, before: [Mark], after: [Mark]) -> Bool {
  after.size == before.size and every at in 0..before.size {
    allows(after[at], true) == can_finish_with(clue, before, at, true)
      and allows(after[at], false) == can_finish_with(clue, before, at, false)
  }
}

pub fn deduce(clue: Clue, marks: [Mark]) -> List<Mark> {
  proved require can_finish(clue, marks) and marks.size + 2 <= pattern.most_places
  claim is_deduced(clue, marks, result)
  claim every at in 0..marks.size { marks[at] == :undecided or result[at] == marks[at] }
  claim never panics

  proof clue_has_room(clue, marks)
  spelling = Pattern(clue)
  proof pattern_stands_for_clue(spelling, clue, marks)
  settle(spelling, marks)
}

// From here on, a clue is given as its pattern. This is `finishes` for a pattern.
spec fn is_possible(clue: Pattern, marks: [Mark], line: [Bool]) -> Bool {
  clue.fits(line) and agrees(marks, line)
}

spec fn could_be(clue: Pattern, marks: [Mark], at: Int, is_filled: Bool) -> Bool {
  any line: List<Bool> { is_possible(clue, marks, line) and line.get(at) == is_filled }
}

// Decides each cell that's the same in every possible line.
fn settle(clue: Pattern, marks: [Mark]) -> List<Mark> {
  claim result.size == marks.size
  claim every at in 0..marks.size { marks[at] == :undecided or result[at] == marks[at] }

  // It never guesses: a line that was possible still is.
  claim every line: List<Bool> {
    if is_possible(clue, marks, line) { agrees(result, line) }
  }

  // It misses nothing: a cell that's left undecided could go either way. The pattern of any real
  // line is tight.
  claim every at in 0..marks.size {
    if clue.is_tight() and result[at] == :undecided {
      could_be(clue, marks, at, true) and could_be(clue, marks, at, false)
    }
  }

  ahead = reachable(clue, marks)
  behind = finishable(clue, marks)
  settled =
    List.filled_by(marks.size, at => decide(clue, marks[at], ahead[at + 1] & behind[at + 1]))
  prove every line: List<Bool> {
    if is_possible(clue, marks, line) { agrees(settled, line) }
  } by {
    line_stays_possible(clue, marks, ahead, behind, line)
  }

  prove every at in 0..marks.size {
    if clue.is_tight() and settled[at] == :undecided {
      could_be(clue, marks, at, true) and could_be(clue, marks, at, false)
    }
  } by {
    place_has_a_line(clue, marks, ahead, behind, at, true)
    place_has_a_line(clue, marks, ahead, behind, at, false)
  }

  settled
}

// The mark for a cell that has to be at one of these places in the pattern.
fn decide(clue: Pattern, mark: Mark, places: Places) -> Mark {
  if mark != :undecided { return mark }
  if clue.only(places, true) == 0 { return :blank }
  if clue.only(places, false) == 0 { return :filled }
  :undecided
}

// For each number of cells, where a walk can be once it has read that many.
fn reachable(clue: Pattern, marks: [Mark]) -> List<Places> {
  claim is_reachable(clue, marks, result)

  var places = List.filled(marks.size + 1, pattern.start)
  for at, mark in marks {
    places[at + 1] = matching(clue, clue.after(places[at]), mark)
  }

  places
}

// For each number of cells, the places from which a walk can read the rest and reach the end.
fn finishable(clue: Pattern, marks: [Mark]) -> List<Places> {
  claim is_finishable(clue, marks, result)

  var places = List.filled(marks.size + 1, clue.ends())
  for at, mark in reverse marks {
    places[at] = clue.before(matching(clue, places[at + 1], mark))
  }

  places
}

fn matching(clue: Pattern, places: Places, mark: Mark) -> Places {
  if mark == :undecided { places } else { clue.only(places, mark == :filled) }
}
