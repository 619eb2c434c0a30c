part of pattern

// proofs/pattern.stet shows that each line is a walk. This shows that each walk is a line.

pub spec fn Pattern.is_filled(self, place: Int) -> Bool { has(@filled, place) }

// It has a gap at each end, and no two gaps together.
pub spec fn Pattern.is_tight(self) -> Bool {
  not @is_filled(0)
    and not @is_filled(@size - 1)
    and every place in 1..@size { @is_filled(place - 1) or @is_filled(place) }
}

// Reading these cells leads from the start to this place.
pub spec fn Pattern.leads_to(self, cells: [Bool], place: Int) -> Bool {
  opaque

  squeezed(cells).size == place + 1
    and every i in 0..place + 1 { @is_filled(i) == squeezed(cells)[i] }
}

pub proof fn pattern_of_a_line_is_tight(pattern: Pattern, line: [Bool]) {
  require pattern.fits(line)
  claim pattern.is_tight()

  squeezing_spells_the_clue(line)
  squeezing_is_tight(line + [false])
}

proof fn squeezing_is_tight(line: [Bool]) {
  claim not squeezed(line)[0]
  claim every i in 1..squeezed(line).size { squeezed(line)[i - 1] or squeezed(line)[i] }

  if line.size > 0 { squeezing_is_tight(line[..line.size - 1]) }
}

pub proof fn walk_starts(pattern: Pattern) {
  require pattern.is_tight()
  claim pattern.leads_to([], 0)
}

pub proof fn walk_goes_on(pattern: Pattern, cells: [Bool], from: Int, to: Int) {
  require pattern.is_tight() and pattern.leads_to(cells, from) and to < pattern.size
  require to == from + 1 or (to == from and not pattern.is_filled(to))
  claim pattern.leads_to(cells + [pattern.is_filled(to)], to)
}

pub proof fn walk_ends(pattern: Pattern, line: [Bool], place: Int) {
  require pattern.is_tight() and pattern.leads_to(line, place)
  require pattern.size - 2 <= place < pattern.size
  claim pattern.fits(line)

  squeezing_spells_the_clue(line)
}

// So `fits` means just what it should: having that very clue.
pub proof fn one_pattern_means_one_clue(pattern: Pattern, line: [Bool], other: [Bool]) {
  require pattern.fits(line) and pattern.fits(other)
  claim runs(line) == runs(other)

  spelling_is_one_to_one(runs(line), runs(other))
}

proof fn spelling_is_one_to_one(a: [Int], b: [Int]) {
  require spelled(a) == spelled(b)
  require (every run in a { run > 0 }) and every run in b { run > 0 }
  claim a == b

  if a.size > 0 and b.size > 0 { spelling_is_one_to_one(a[..a.size - 1], b[..b.size - 1]) }
}
