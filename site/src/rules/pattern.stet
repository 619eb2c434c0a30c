// A pattern is a clue spelled out as tightly as it can be, with a gap at each end. The clue "3 1"
// has the pattern ".###.#.". A line fits the clue if stretching those gaps gives that line, where
// the two outer gaps may also shrink to nothing.
//
// So reading a line is a walk along its pattern. Each cell moves one place on, except that a blank
// cell may stay in a gap.
import ./clue { runs }

part proofs/pattern
part proofs/walks

// A set of places in a pattern, with a bit for each.
pub type Places = u32

pub const most_places = 31

pub type Pattern { filled: Places = 0, pub readonly size: Int = 1 } where 1 <= size <= most_places

pub fn Pattern.new(clue: [Size]) -> Pattern {
  proved require spelled(clue).size <= most_places
  claim result.spells(spelled(clue))
  claim never panics

  var pattern = Pattern {}
  for at, run in clue {
    proof spelling_only_grows(clue, at + 1)
    for done in 0..run {
      invariant pattern.spells(spelled(clue[..at]) + solid(done))

      pattern.add(true)
    }

    pattern.add(false)
  }

  pattern
}

fn Pattern.add(edit self, is_filled: Bool) {
  proved require @size < most_places
  claim @size == old @size + 1
  claim every place in 0..32 {
    has(@filled, place) == if place == old @size { is_filled } else { has(old @filled, place) }
  }

  bit = Places(1) << @size
  @filled = if is_filled { @filled | bit } else { @filled & ~bit }
  @size += 1
}

// Every walk begins in the first gap.
pub const start: Places = 1

// A walk may end in the last gap, or on the cell just before it.
pub fn Pattern.ends(self) -> Places {
  claim every place in 0..32 { has(result, place) == (@size - 2 <= place < @size) }

  last = Places(1) << (@size - 1)
  last | (last >> 1)
}

// Those of these places that are filled, or else those that are gaps.
pub fn Pattern.only(self, places: Places, is_filled: Bool) -> Places {
  claim every place in 0..32 {
    has(result, place) == (has(places, place) and has(@filled, place) == is_filled)
  }

  places & if is_filled { @filled } else { ~@filled }
}

// Where a walk can be one cell later.
pub fn Pattern.after(self, from: Places) -> Places {
  claim every place in 0..32 {
    has(result, place) == (has(from, place - 1) or (has(from, place) and not has(@filled, place)))
  }

  (from <<% 1) | (from & ~@filled)
}

// Where a walk can have been one cell earlier.
pub fn Pattern.before(self, to: Places) -> Places {
  claim every place in 0..32 {
    has(result, place) == (has(to, place + 1) or (has(to, place) and not has(@filled, place)))
  }

  (to >> 1) | (to & ~@filled)
}
