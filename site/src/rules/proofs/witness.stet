part of line

// To show that an undecided cell really could go either way, this builds a possible line through
// any place that's left for it.

// The first `count` cells of a line whose walk is then at `place`.
spec fn beginning(clue: Pattern, ahead: [Places], count: Int, place: Int) -> [Bool] {
  require 0 <= count < ahead.size
  claim result.size == count

  if count == 0 { return [] }
  earlier = if has(ahead[count - 1], place - 1) { place - 1 } else { place }
  beginning(clue, ahead, count - 1, earlier) + [clue.is_filled(place)]
}

// The whole of a line that begins with these cells, whose walk is then at `place`.
spec fn finished(
  clue: Pattern,
  marks: [Mark],
  behind: [Places],
  cells: [Bool],
  place: Int,
) -> [Bool] {
  require cells.size <= marks.size < behind.size
  decreases marks.size - cells.size
  claim result.size == marks.size and cells.is_prefix_of(result)

  if cells.size == marks.size { return cells }
  choices = matching(clue, behind[cells.size + 1], marks[cells.size])
  later = if has(choices, place + 1) { place + 1 } else { place }
  finished(clue, marks, behind, cells + [clue.is_filled(later)], later)
}

proof fn beginning_is_possible(
  clue: Pattern,
  marks: [Mark],
  ahead: [Places],
  count: Int,
  place: Int,
) {
  require clue.is_tight() and is_reachable(clue, marks, ahead)
  require 0 <= count <= marks.size and has(ahead[count], place) and place < clue.size
  claim clue.leads_to(beginning(clue, ahead, count, place), place)
  claim agrees(marks[..count], beginning(clue, ahead, count, place))

  if count == 0 {
    // With no cells read, the only place is the first gap.
    pattern.walk_starts(clue)
  } else {
    earlier = if has(ahead[count - 1], place - 1) { place - 1 } else { place }
    beginning_is_possible(clue, marks, ahead, count - 1, earlier)

    // The shorter beginning is possible, and one more cell takes it to `place`.
    pattern.walk_goes_on(clue, beginning(clue, ahead, count - 1, earlier), earlier, place)
  }
}

proof fn finished_is_possible(
  clue: Pattern,
  marks: [Mark],
  behind: [Places],
  cells: [Bool],
  place: Int,
) {
  require clue.is_tight() and is_finishable(clue, marks, behind)
  require cells.size <= marks.size and has(behind[cells.size], place)
  require clue.leads_to(cells, place) and agrees(marks[..cells.size], cells)
  decreases marks.size - cells.size
  claim is_possible(clue, marks, finished(clue, marks, behind, cells, place))

  if cells.size == marks.size {
    pattern.walk_ends(clue, cells, place)
  } else {
    choices = matching(clue, behind[cells.size + 1], marks[cells.size])
    later = if has(choices, place + 1) { place + 1 } else { place }
    finishable_is_in_pattern(clue, marks, behind, cells.size + 1, later)

    // One more cell takes the walk to `later`, from which it can still finish.
    pattern.walk_goes_on(clue, cells, place, later)
    finished_is_possible(clue, marks, behind, cells + [clue.is_filled(later)], later)
  }
}

proof fn finishable_is_in_pattern(
  clue: Pattern,
  marks: [Mark],
  behind: [Places],
  count: Int,
  place: Int,
) {
  require is_finishable(clue, marks, behind)
    and 0 <= count <= marks.size
    and has(behind[count], place)
  decreases marks.size - count
  claim place < clue.size

  if count < marks.size {
    later = if has(behind[count + 1], place + 1) { place + 1 } else { place }
    finishable_is_in_pattern(clue, marks, behind, count + 1, later)
  }
}

proof fn place_has_a_line(
  clue: Pattern,
  marks: [Mark],
  ahead: [Places],
  behind: [Places],
  at: Int,
  is_filled: Bool,
) {
  require clue.is_tight()
    and is_reachable(clue, marks, ahead)
    and is_finishable(clue, marks, behind)
  require 0 <= at < marks.size and clue.only(ahead[at + 1] & behind[at + 1], is_filled) != 0
  claim could_be(clue, marks, at, is_filled)

  places = clue.only(ahead[at + 1] & behind[at + 1], is_filled)
  place = places.trailing_zeros()

  // A walk can both reach this place and finish from it.
  prove has(places, place) and has(ahead[at + 1], place) and has(behind[at + 1], place)
  cells = beginning(clue, ahead, at + 1, place)
  finishable_is_in_pattern(clue, marks, behind, at + 1, place)
  beginning_is_possible(clue, marks, ahead, at + 1, place)
  finished_is_possible(clue, marks, behind, cells, place)

  // This is the line that `could_be` asks for.
  prove finished(clue, marks, behind, cells, place)[at] == is_filled
}
