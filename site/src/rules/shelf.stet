// All of someone's pictures, as they're saved in the browser.
import json { Json }

import ./design { Design }
import ./picture { blank, to_text }
import ./snapshot { Snapshot }
import ./work { Work }

part shelf/mending, shelf/merging, proofs/shelf

pub const blank_design = Design(blank(15, 15))

// `steps` has the picture's earlier states, oldest first. They're kept in its entry, so that they
// go wherever it goes, whatever becomes of its id. So is `uncropped`, which is the picture from
// before it was resized, for as long as only its size has changed.
pub data Entry {
  key id: Int,
  name: Text,
  design: Design,
  steps: List<Snapshot> = [],
  uncropped: Snapshot? = none,
}

pub fn Entry.title(self) -> Str {
  if @name.is_blank() { "Untitled" } else { @name.trim() }
}

pub fn Entry.work(self) -> Work { Work { name: @name, design: @design } }

pub data SavedEntry {
  id: Int,
  name: Text,
  rows: List<Text>,
  givens: List<Text>?,
  steps: List<Snapshot> = [],
  uncropped: Snapshot?,
}

pub Entry is StandIn {
  is_lossless = true

  fn stand_in(self) -> SavedEntry {
    SavedEntry {
      id: @id,
      name: @name,
      rows: to_text(@design.picture),
      givens: @design.givens_text(),
      steps: @steps,
      uncropped: @uncropped,
    }
  }

  fn from_stand_in(take saved: SavedEntry) -> Entry? {
    Entry {
      id: saved.id,
      name: saved.name,
      design: try Design.parse(saved.rows, saved.givens),
      steps: saved.steps,
      uncropped: saved.uncropped,
    }
  }
}

// How many pictures in some damaged text couldn't be read. It's total if none could.
pub data Loss { count: Int, is_total: Bool }

// The first entry is the open one, and the rest follow in the order that they were last open.
// A loss is saved with them until its warning is dismissed.
pub type Shelf { pub readonly entries: List<Entry>, next_id: Int, pub loss: Loss? = none }
  // There's always a picture to work on.
  claim @entries.size > 0
  // No two pictures have the same id, and the next id isn't in use.
  // allow(slow-guard): the pictures are painted by hand, so there are hundreds at most.
  claim every later in 0..@entries.size {
    every earlier in 0..later { @entries[earlier].id != @entries[later].id }
  }
  claim every entry in @entries { entry.id < @next_id }

pub Shelf is Json

// Every picture is read back as it was saved, with its name, its id and its place in the order.
pub proof fn reads_back(shelf: Shelf) { claim json.try_decode<Shelf>(json.encode(shelf)) == shelf }

pub fn Shelf.new(name: Str, design: Design) -> Shelf {
  Shelf { entries: [Entry { id: 0, name, design }], next_id: 1 }
}

pub fn Shelf.add(edit self, name: Str, design: Design) {
  // Starting a picture never replaces another.
  claim @entries[1..] == old @entries
  claim @entries[0] == Entry { id: old @next_id, name, design }

  @entries.insert(0, Entry { id: @next_id, name, design })
  @next_id += 1
}

// Adds a backup's pictures, and returns how many were new.
pub fn Shelf.restore(edit self, works: [Work]) -> Int {
  // No picture is changed, moved or removed, so the open one stays open.
  claim @entries.size == old @entries.size + result
  claim @entries[..old @entries.size] == old @entries
  claim @next_id >= old @next_id

  // Just those that weren't here before follow them, in order, with no steps.
  spec missing = works.filter(work => every entry in old @entries {
    entry.name != work.name or entry.design != work.design
  })

  claim result == missing.size
  claim every at, work in missing {
    @entries[old @entries.size + at]
      == Entry { id: @entries[old @entries.size + at].id, name: work.name, design: work.design }
  }

  // Whether it was added or skipped, every picture is here exactly as it was saved.
  claim every work in works {
    any entry in @entries { entry.name == work.name and entry.design == work.design }
  }

  added = works.filter(
    work => not @entries.any(entry => entry.name == work.name and entry.design == work.design)
  )
  for work in added {
    @entries.push(Entry { id: @next_id, name: work.name, design: work.design })
    @next_id += 1
  }

  added.size
}

spec fn others(entries: [Entry], id: Int) -> [Entry] { entries.filter(entry => entry.id != id) }

pub fn Shelf.open(edit self, id: Int) {
  // That picture comes to the front, and nothing else changes.
  claim @entries == (old @entries).filter(entry => entry.id == id) + others(old @entries, id)
  claim @next_id == old @next_id

  at = @entries.find_where(entry => entry.id == id) else return
  proof only_one_has_its_id(@entries, at, id)
  entry = @entries.remove(at)
  @entries.insert(0, entry)
}

pub fn Shelf.update(edit self, changed: Entry) {
  // Only the picture with that id changes, and one that's been deleted doesn't come back.
  claim @entries.size == old @entries.size
  claim every at, entry in old @entries {
    @entries[at] == if entry.id == changed.id { changed } else { entry }
  }

  claim @next_id == old @next_id

  at = @entries.find_where(entry => entry.id == changed.id) else return
  @entries[at] = changed
}

pub fn Shelf.rename(edit self, id: Int, name: Str) {
  // Only that picture's name changes, so no steps are lost.
  claim @entries.size == old @entries.size
  claim every at, entry in old @entries {
    @entries[at] == if entry.id == id { Entry { ..entry, name } } else { entry }
  }

  claim @next_id == old @next_id

  at = @entries.find_where(entry => entry.id == id) else return
  @entries[at].name = name
}

// A picture's history is its steps and its cropped part.
pub fn Shelf.has_history(self) -> Bool {
  @entries.any(entry => not entry.steps.is_empty() or entry.uncropped is not none)
}

// The oldest steps of the picture that was open longest ago are the first to go. Its cropped part
// goes after its last step, and counts as one more.
pub fn Shelf.drop_history(edit self, count: Size) {
  // Making room costs no picture, and leaves each one its own latest steps.
  claim @entries.size == old @entries.size
  claim every at, entry in old @entries {
    @entries[at] == Entry { ..entry, steps: @entries[at].steps, uncropped: @entries[at].uncropped }
      and @entries[at].steps == entry.steps.last_items(@entries[at].steps.size)
  }

  claim every at, entry in old @entries {
    @entries[at].uncropped == entry.uncropped
      or (@entries[at].uncropped is none and @entries[at].steps.is_empty())
  }

  claim @next_id == old @next_id

  var left = count
  for at in reverse 0..@entries.size {
    dropped = min(left, @entries[at].steps.size)
    @entries[at].steps.remove_range(0, dropped)
    left -= dropped
    if left > 0 and @entries[at].uncropped.take() is not none { left -= 1 }
  }
}

pub fn Shelf.remove(edit self, id: Int) {
  // Deleting one picture loses no other.
  claim every entry in old @entries { entry.id == id or @entries.has(entry) }

  // That one goes, and the rest keep their order. If it was the last, a blank one takes its place.
  claim every entry in @entries { entry.id != id }
  spec rest = others(old @entries, id)
  claim if rest.is_empty() {
    @entries == [Entry { id: old @next_id, name: "", design: blank_design }]
  } else {
    @entries == rest
  }

  // Its id is never used again, since another tab may still be about to save under it.
  claim @next_id >= old @next_id

  if @entries.size == 1 and @entries[0].id == id { @add("", blank_design) }
  at = @entries.find_where(entry => entry.id == id) else return
  _ = @entries.remove(at)
}
