// All of someone's pictures, as they're saved in the browser.
import json { Json }

import ./design { Design }
import ./picture { blank, to_text }
import ./snapshot { Snapshot }

part proofs/shelf

pub const blank_design = Design(blank(15, 15))

// `steps` has the picture's earlier states, oldest first. They're kept in its entry, so that they
// go wherever it goes, whatever becomes of its id. So is `uncropped`, which is the picture from
// before it was resized, for as long as only its size has changed.
pub data Entry {
  key id: Int,
  name: Text,
  design: Design,
  steps: List<Snapshot> = [],
  uncropped: Snapshot? = none,
}

pub fn Entry.title(self) -> Str {
  if @name.is_blank() { "Untitled" } else { @name.trim() }
}

pub data SavedEntry {
  id: Int,
  name: Text,
  rows: List<Text>,
  givens: List<Text>?,
  steps: List<Snapshot> = [],
  uncropped: Snapshot?,
}

pub Entry is StandIn {
  is_lossless = true

  fn stand_in(self) -> SavedEntry {
    SavedEntry {
      id: @id,
      name: @name,
      rows: to_text(@design.picture),
      givens: @design.givens_text(),
      steps: @steps,
      uncropped: @uncropped,
    }
  }

  fn from_stand_in(take saved: SavedEntry) -> Entry? {
    Entry {
      id: saved.id,
      name: saved.name,
      design: try Design.parse(saved.rows, saved.givens),
      steps: saved.steps,
      uncropped: saved.uncropped,
    }
  }
}

// What a backup keeps of an entry.
pub data Work { name: Text, design: Design }

pub fn Entry.work(self) -> Work { Work { name: @name, design: @design } }

pub data SavedWork { name: Text, rows: List<Text>, givens: List<Text>? }

pub Work is StandIn {
  is_lossless = true

  fn stand_in(self) -> SavedWork {
    SavedWork { name: @name, rows: to_text(@design.picture), givens: @design.givens_text() }
  }

  fn from_stand_in(take saved: SavedWork) -> Work? {
    Work { name: saved.name, design: try Design.parse(saved.rows, saved.givens) }
  }
}

// How many pictures in some damaged text couldn't be read. It's total if none could.
pub data Loss { count: Int, is_total: Bool }

// The first entry is the open one, and the rest follow in the order that they were last open.
// A loss is saved with them until its warning is dismissed.
pub type Shelf { pub readonly entries: List<Entry>, next_id: Int, pub loss: Loss? = none }
  // There's always a picture to work on.
  claim @entries.size > 0
  // No two pictures have the same id, and the next id isn't in use.
  // allow(slow-guard): the pictures are painted by hand, so there are hundreds at most.
  claim every later in 0..@entries.size {
    every earlier in 0..later { @entries[earlier].id != @entries[later].id }
  }
  claim every entry in @entries { entry.id < @next_id }

pub Shelf is Json

// Every picture is read back as it was saved, with its name, its id and its place in the order.
pub proof fn reads_back(shelf: Shelf) { claim json.try_decode<Shelf>(json.encode(shelf)) == shelf }

pub fn Shelf.new(name: Str, design: Design) -> Shelf {
  Shelf { entries: [Entry { id: 0, name, design }], next_id: 1 }
}

// Shelves entries whose ids can't be trusted. Each keeps its id unless an earlier one has it, since
// another tab may be about to save under it.
pub fn Shelf.mended(found: [Entry], next_id: Int) -> Shelf {
  require found.size > 0

  // A repeated id or a wrong next id loses no picture, and nothing but an id changes.
  claim result.entries.size == found.size
  claim every at, entry in found {
    result.entries[at] == Entry { ..entry, id: result.entries[at].id }
  }

  claim every at, entry in found {
    result.entries[at].id == entry.id or any earlier in 0..at { found[earlier].id == entry.id }
  }

  var free_id =
    max(next_id, 1 + (found.map(entry => entry.id).max() else panic("there's an entry")))
  var entries = List<Entry>()
  for done, entry in found {
    invariant entries.size == done and every other in found { other.id < free_id }
    invariant every at, kept in entries {
      kept == Entry { ..found[at], id: kept.id }
        and kept.id < free_id
        and every earlier in 0..at { entries[earlier].id != kept.id }
    }

    invariant every at, kept in entries {
      kept.id == found[at].id
        or (every other in found { other.id < kept.id }
          and any earlier in 0..at { found[earlier].id == found[at].id })
    }

    if entries.any(earlier => earlier.id == entry.id) {
      entries.push(Entry { ..entry, id: free_id })
      free_id += 1
    } else {
      entries.push(entry)
    }
  }

  Shelf { entries, next_id: free_id }
}

pub fn Shelf.add(edit self, name: Str, design: Design) {
  // Starting a picture never replaces another.
  claim @entries[1..] == old @entries
  claim @entries[0] == Entry { id: old @next_id, name, design }

  @entries.insert(0, Entry { id: @next_id, name, design })
  @next_id += 1
}

// Adds a backup's pictures, and returns how many were new.
pub fn Shelf.restore(edit self, works: [Work]) -> Int {
  // No picture is changed, moved or removed, so the open one stays open.
  claim @entries.size == old @entries.size + result
  claim @entries[..old @entries.size] == old @entries
  claim @next_id >= old @next_id

  // Just those that weren't here before follow them, in order, with no steps.
  spec missing = works.filter(work => every entry in old @entries {
    entry.name != work.name or entry.design != work.design
  })

  claim result == missing.size
  claim every at, work in missing {
    @entries[old @entries.size + at]
      == Entry { id: @entries[old @entries.size + at].id, name: work.name, design: work.design }
  }

  // Whether it was added or skipped, every picture is here exactly as it was saved.
  claim every work in works {
    any entry in @entries { entry.name == work.name and entry.design == work.design }
  }

  added = works.filter(
    work => not @entries.any(entry => entry.name == work.name and entry.design == work.design)
  )
  for work in added {
    @entries.push(Entry { id: @next_id, name: work.name, design: work.design })
    @next_id += 1
  }

  added.size
}

spec fn others(entries: [Entry], id: Int) -> [Entry] { entries.filter(entry => entry.id != id) }

pub fn Shelf.open(edit self, id: Int) {
  // That picture comes to the front, and nothing else changes.
  claim @entries == (old @entries).filter(entry => entry.id == id) + others(old @entries, id)
  claim @next_id == old @next_id

  at = @entries.find_where(entry => entry.id == id) else return
  proof only_one_has_its_id(@entries, at, id)
  entry = @entries.remove(at)
  @entries.insert(0, entry)
}

pub fn Shelf.update(edit self, changed: Entry) {
  // Only the picture with that id changes, and one that's been deleted doesn't come back.
  claim @entries.size == old @entries.size
  claim every at, entry in old @entries {
    @entries[at] == if entry.id == changed.id { changed } else { entry }
  }

  claim @next_id == old @next_id

  at = @entries.find_where(entry => entry.id == changed.id) else return
  @entries[at] = changed
}

pub fn Shelf.rename(edit self, id: Int, name: Str) {
  // Only that picture's name changes, so no steps are lost.
  claim @entries.size == old @entries.size
  claim every at, entry in old @entries {
    @entries[at] == if entry.id == id { Entry { ..entry, name } } else { entry }
  }

  claim @next_id == old @next_id

  at = @entries.find_where(entry => entry.id == id) else return
  @entries[at].name = name
}

// A picture's history is its steps and its cropped part.
pub fn Shelf.has_history(self) -> Bool {
  @entries.any(entry => not entry.steps.is_empty() or entry.uncropped is not none)
}

// The oldest steps of the picture that was open longest ago are the first to go. Its cropped part
// goes after its last step, and counts as one more.
pub fn Shelf.drop_history(edit self, count: Size) {
  // Making room costs no picture, and leaves each one its own latest steps.
  claim @entries.size == old @entries.size
  claim every at, entry in old @entries {
    @entries[at] == Entry { ..entry, steps: @entries[at].steps, uncropped: @entries[at].uncropped }
      and @entries[at].steps == entry.steps.last_items(@entries[at].steps.size)
  }

  claim every at, entry in old @entries {
    @entries[at].uncropped == entry.uncropped
      or (@entries[at].uncropped is none and @entries[at].steps.is_empty())
  }

  claim @next_id == old @next_id

  var left = count
  for at in reverse 0..@entries.size {
    dropped = min(left, @entries[at].steps.size)
    @entries[at].steps.remove_range(0, dropped)
    left -= dropped
    if left > 0 and @entries[at].uncropped.take() is not none { left -= 1 }
  }
}

pub fn Shelf.remove(edit self, id: Int) {
  // Deleting one picture loses no other.
  claim every entry in old @entries { entry.id == id or @entries.has(entry) }

  // That one goes, and the rest keep their order. If it was the last, a blank one takes its place.
  claim every entry in @entries { entry.id != id }
  spec rest = others(old @entries, id)
  claim if rest.is_empty() {
    @entries == [Entry { id: old @next_id, name: "", design: blank_design }]
  } else {
    @entries == rest
  }

  // Its id is never used again, since another tab may still be about to save under it.
  claim @next_id >= old @next_id

  if @entries.size == 1 and @entries[0].id == id { @add("", blank_design) }
  at = @entries.find_where(entry => entry.id == id) else return
  _ = @entries.remove(at)
}

spec fn has_with_any_id(entries: [Entry], entry: Entry) -> Bool {
  any other in entries { other == Entry { ..entry, id: other.id } }
}

// Adds the changes that this tab couldn't save to what other tabs have saved meanwhile. Both began
// from `base`. Where both changed a picture, both versions are kept.
pub fn Shelf.merged(base: Shelf, ours: Shelf, theirs: Shelf) -> Shelf {
  // Every picture that was started or changed here is kept, and the open one stays open.
  claim every entry in ours.entries {
    base.entries.has(entry) or has_with_any_id(result.entries, entry)
  }

  claim base.entries.has(ours.entries[0])
    or result.entries[0] == Entry { ..ours.entries[0], id: result.entries[0].id }

  // Of the saved pictures, only a version that was changed or deleted here can go.
  claim every entry in theirs.entries {
    result.entries.has(entry) or is_outdated(entry, base, ours)
  }

  // So no work of another tab's is lost, and nor is a picture that this tab left alone.
  claim every entry in theirs.entries {
    result.entries.has(entry)
      or any before in base.entries { before.name == entry.name and before.design == entry.design }
  }

  claim every entry in theirs.entries {
    result.entries.has(entry)
      or every own in ours.entries { own.id != entry.id or not base.entries.has(own) }
  }

  // No other picture is there, so none that was deleted comes back unless it had changed.
  claim every entry in result.entries {
    (theirs.entries.has(entry) and not is_outdated(entry, base, ours))
      or has_with_any_id(ours.entries.filter(own => not base.entries.has(own)), entry)
      or entry == Entry { id: max(ours.next_id, theirs.next_id), name: "", design: blank_design }
  }

  if theirs == base { return ours }
  standing = theirs.entries.filter(entry => not is_outdated(entry, base, ours))
  waiting = ours.entries.filter(entry => not base.entries.has(entry))
  next_id = max(ours.next_id, theirs.next_id)
  found = standing + waiting
  var shelf = Shelf.mended(
    if found.is_empty() { [Entry { id: next_id, name: "", design: blank_design }] } else { found },
    next_id,
  )
  prove every at, entry in waiting { found[standing.size + at] == entry }
  prove every entry in waiting { has_with_any_id(shelf.entries, entry) }
  prove every at, entry in shelf.entries {
    if at < standing.size {
      entry == standing[at]
    } else {
      found.is_empty() or has_with_any_id(waiting, entry)
    }
  }

  shelf.loss = if ours.loss == base.loss { theirs.loss } else { ours.loss }

  // Those that have been open here come first, but a backup's pictures stay at the end.
  ids = shelf.entries[standing.size..].map(entry => entry.id)
  restored = ours.entries.reversed().find_where(entry => entry.id < base.next_id) else 0
  open_id = if base.entries.has(ours.entries[0]) { ours.entries[0].id } else { ids[0] }
  shelf.bring_forward(open_id, ids[..waiting.size - restored])
  shelf
}

fn Shelf.bring_forward(edit self, first: Int, next: [Int]) {
  claim every entry: Entry { @entries.has(entry) == (old @entries).has(entry) }
  claim every entry in old @entries { entry.id != first or @entries[0] == entry }

  for id in reverse next {
    invariant every entry: Entry { @entries.has(entry) == (old @entries).has(entry) }

    @open(id)
  }

  @open(first)
}

// This tab has changed or deleted that very version. Its steps and its cropped part don't count,
// since another tab may have dropped them to make room.
fn is_outdated(entry: Entry, base: Shelf, ours: Shelf) -> Bool {
  base.entries.any(
    before => before.id == entry.id
      and before.work() == entry.work()
      and not ours.entries.has(before)
  )
}
