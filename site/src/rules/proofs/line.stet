part of line

spec fn is_reachable(clue: Pattern, marks: [Mark], ahead: [Places]) -> Bool {
  ahead.size == marks.size + 1 and ahead[0] == pattern.start and every at in 0..marks.size {
    ahead[at + 1] == matching(clue, clue.after(ahead[at]), marks[at])
  }
}

spec fn is_finishable(clue: Pattern, marks: [Mark], behind: [Places]) -> Bool {
  behind.size == marks.size + 1
    and behind[marks.size] == clue.ends()
    and every at in 0..marks.size {
      behind[at] == clue.before(matching(clue, behind[at + 1], marks[at]))
    }
}

// A possible line's walk stays within both sets of places, so no cell is decided against it.
proof fn line_stays_possible(
  clue: Pattern,
  marks: [Mark],
  ahead: [Places],
  behind: [Places],
  line: [Bool],
) {
  require is_reachable(clue, marks, ahead) and is_finishable(clue, marks, behind)
  require is_possible(clue, marks, line)
  claim every at in 0..line.size {
    allows(decide(clue, marks[at], ahead[at + 1] & behind[at + 1]), line[at])
  }

  pattern.line_walks_its_pattern(clue, line)
  prove every at in 0..line.size {
    allows(decide(clue, marks[at], ahead[at + 1] & behind[at + 1]), line[at])
  } by {
    walk_is_reachable(clue, marks, ahead, line, at + 1)
    walk_is_finishable(clue, marks, behind, line, at + 1)
  }
}

proof fn walk_is_reachable(
  clue: Pattern,
  marks: [Mark],
  ahead: [Places],
  line: [Bool],
  count: Int,
) {
  require is_reachable(clue, marks, ahead) and clue.is_walked_by(line) and agrees(marks, line)
  require 0 <= count <= line.size
  claim has(ahead[count], place_after(line, count))

  if count > 0 {
    walk_is_reachable(clue, marks, ahead, line, count - 1)
    prove has(clue.after(ahead[count - 1]), place_after(line, count))
  }
}

proof fn walk_is_finishable(
  clue: Pattern,
  marks: [Mark],
  behind: [Places],
  line: [Bool],
  count: Int,
) {
  require is_finishable(clue, marks, behind) and clue.is_walked_by(line) and agrees(marks, line)
  require 0 <= count <= line.size
  decreases line.size - count
  claim has(behind[count], place_after(line, count))

  if count < line.size { walk_is_finishable(clue, marks, behind, line, count + 1) }
}

// If any line has this clue, its pattern is tight, and is fitted by just the lines that have it.
proof fn pattern_stands_for_clue(spelling: Pattern, clue: Clue, marks: [Mark]) {
  require spelling.spells(spelled(clue)) and can_finish(clue, marks)
  claim spelling.is_tight()
  claim every line: List<Bool> {
    is_possible(spelling, marks, line) == finishes(clue, marks, line)
  }

  prove every known: List<Bool> {
    if finishes(clue, marks, known) {
      spelling.is_tight() and every line: List<Bool> { spelling.fits(line) == (clue == runs(line)) }
    }
  } by {
    pattern.pattern_of_a_line_is_tight(spelling, known)
    prove every line: List<Bool> {
      if spelling.fits(line) { clue == runs(line) }
    } by {
      pattern.one_pattern_means_one_clue(spelling, known, line)
    }
  }
}

proof fn clue_has_room(clue: Clue, marks: [Mark]) {
  require can_finish(clue, marks)
  claim spelled(clue).size <= marks.size + 2

  prove every line: List<Bool> {
    if finishes(clue, marks, line) { spelled(clue).size <= marks.size + 2 }
  } by {
    pattern.spelling_is_short(line)
  }
}
