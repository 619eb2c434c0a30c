// Chooses givens that make a puzzle ready, and no harder than its setter wants. The scout proposes
// each one, and the solver decides when there are enough and which can be spared.
import ./design { Design }
import ./grid { Cell }
import ./puzzle { Puzzle }
import ./scout { Scout }
import ./solver { fewer_undecided }

pub table Aim | label: Str           | most_rounds: Int? {
  any_grade   | "Any grade"          | none
  tricky      | "Tricky or easier"   | 7
  moderate    | "Moderate or easier" | 4
  gentle      | "Gentle"             | 2
}

pub fn meets(design: Design, aim: Aim) -> Bool {
  // The claims below judge by this too, so it's tied to the verdict that the page shows.
  claim any puzzle: Puzzle { puzzle.design == design and result == aim.is_met_by(puzzle) }

  aim.is_met_by(Puzzle(design))
}

fn Aim.is_met_by(self, puzzle: Puzzle) -> Bool {
  claim result == match self {
    :any_grade => puzzle.verdict() is :ready(_)
    :tricky => puzzle.verdict() is :ready(:gentle | :moderate | :tricky)
    :moderate => puzzle.verdict() is :ready(:gentle | :moderate)
    :gentle => puzzle.verdict() is :ready(:gentle)
  }

  rounds = puzzle.solution.rounds.size
  puzzle.verdict() is :ready(_) and rounds <= (@most_rounds else rounds)
}

pub fn choose(design: Design, aim: Aim) -> Design {
  require design.picture.count(true) > 0

  // It never changes the picture, or takes back a given that was there.
  claim builds_on(result, design)
  claim if meets(design, aim) { result == design }

  // It meets the aim, which would be missed without any one given that it added.
  claim meets(result, aim)
  claim every cell: Cell {
    if is_added(cell, result, design) { not meets(result.with_given(cell, false), aim) }
  }

  // It always gets there.
  claim terminates
  claim never panics

  var chosen = copy design, added = List<Cell>(), scout = Scout(design.picture)
  loop {
    invariant builds_on(chosen, design) and scout.is_sized_for(design.printed())
    invariant every cell: Cell { added.has(cell) == is_added(cell, chosen, design) }
    invariant if meets(design, aim) { chosen == design and added.is_empty() }
    decreases chosen.printed().count(:undecided)

    puzzle = Puzzle(chosen)
    if aim.is_met_by(puzzle) { break }
    cell = most_helpful(edit scout, puzzle, aim)
    chosen = chosen.with_given(cell, true)
    added.push(cell)
    proof fewer_undecided(puzzle.design.printed(), chosen.printed())
  }

  without_spares(chosen, added, aim)
}

// Later givens can make an earlier one needless. This ends once it has tried taking back each one
// that's left, with just the others in place.
fn without_spares(enough: Design, added: [Cell], aim: Aim) -> Design {
  proved require meets(enough, aim) and every cell in added { enough.picture.has(cell) }
  claim meets(result, aim) and differs_only_at(added, result, enough)
  claim every cell in added {
    if result.is_given(cell) { not meets(result.with_given(cell, false), aim) }
  }

  claim if added.is_empty() { result == enough }

  var chosen = enough, untried: List<Cell> = added, needed = List<Cell>()
  while not untried.is_empty() {
    invariant meets(chosen, aim) and differs_only_at(added, chosen, enough)
    invariant every cell in untried { added.has(cell) }
    invariant every cell in needed {
      added.has(cell) and not meets(chosen.with_given(cell, false), aim)
    }

    invariant every cell in added {
      if chosen.is_given(cell) { untried.has(cell) or needed.has(cell) }
    }

    decreases (untried.size + needed.size, untried.size)

    cell = untried.remove(0)
    fewer = chosen.with_given(cell, false)
    if meets(fewer, aim) {
      chosen = fewer
      untried.append(replace(edit needed, []))
    } else {
      needed.push(cell)
    }
  }

  chosen
}

spec fn builds_on(after: Design, before: Design) -> Bool {
  after.picture == before.picture and every cell: Cell {
    if before.is_given(cell) { after.is_given(cell) }
  }
}

spec fn is_added(cell: Cell, after: Design, before: Design) -> Bool {
  after.is_given(cell) and not before.is_given(cell)
}

spec fn differs_only_at(cells: [Cell], after: Design, before: Design) -> Bool {
  after.picture == before.picture and every cell: Cell {
    cells.has(cell) or after.is_given(cell) == before.is_given(cell)
  }
}

// The cell that leaves fewest undecided after the aim's rounds. Ties go by reading order.
fn most_helpful(edit scout: Scout, puzzle: Puzzle, aim: Aim) -> Cell {
  proved require scout.is_sized_for(puzzle.design.printed())
  proved require puzzle.verdict() != :unpainted and not aim.is_met_by(puzzle)
  claim scout.is_sized_for(puzzle.design.printed())
  claim never panics
  claim puzzle.design.picture.has(result) and not puzzle.design.is_given(result)

  // Where rounds count, it can pay to give a cell that a reader would have found later.
  known = if aim == :any_grade { puzzle.solution.marks } else { puzzle.design.printed() }
  cells = known.cells_with(:undecided)

  // A puzzle that misses its aim always has a cell left to give.
  prove known.count(:undecided) > 0
  left = scout.left_with_each(known, cells, aim.most_rounds else cells.size)
  var best = 0
  for at, count in left {
    if count < left[best] { best = at }
  }

  cells[best]
}
