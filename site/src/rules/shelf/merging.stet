// Brings two tabs' shelves together, after one of them has been unable to save.
part of shelf

spec fn has_with_any_id(entries: [Entry], entry: Entry) -> Bool {
  any other in entries { other == Entry { ..entry, id: other.id } }
}

// Adds the changes that this tab couldn't save to what other tabs have saved meanwhile. Both began
// from `base`. Where both changed a picture, both versions are kept.
pub fn Shelf.merged(base: Shelf, ours: Shelf, theirs: Shelf) -> Shelf {
  // Every picture that was started or changed here is kept, and the open one stays open.
  claim every entry in ours.entries {
    base.entries.has(entry) or has_with_any_id(result.entries, entry)
  }

  claim base.entries.has(ours.entries[0])
    or result.entries[0] == Entry { ..ours.entries[0], id: result.entries[0].id }

  // Of the saved pictures, only a version that was changed or deleted here can go.
  claim every entry in theirs.entries {
    result.entries.has(entry) or is_outdated(entry, base, ours)
  }

  // So no work of another tab's is lost, and nor is a picture that this tab left alone.
  claim every entry in theirs.entries {
    result.entries.has(entry)
      or any before in base.entries { before.name == entry.name and before.design == entry.design }
  }

  claim every entry in theirs.entries {
    result.entries.has(entry)
      or every own in ours.entries { own.id != entry.id or not base.entries.has(own) }
  }

  // No other picture is there, so none that was deleted comes back unless it had changed.
  claim every entry in result.entries {
    (theirs.entries.has(entry) and not is_outdated(entry, base, ours))
      or has_with_any_id(ours.entries.filter(own => not base.entries.has(own)), entry)
      or entry == Entry { id: max(ours.next_id, theirs.next_id), name: "", design: blank_design }
  }

  if theirs == base { return ours }
  standing = theirs.entries.filter(entry => not is_outdated(entry, base, ours))
  waiting = ours.entries.filter(entry => not base.entries.has(entry))
  next_id = max(ours.next_id, theirs.next_id)
  found = standing + waiting
  var shelf = Shelf.mended(
    if found.is_empty() { [Entry { id: next_id, name: "", design: blank_design }] } else { found },
    next_id,
  )
  prove every at, entry in waiting { found[standing.size + at] == entry }
  prove every entry in waiting { has_with_any_id(shelf.entries, entry) }
  prove every at, entry in shelf.entries {
    if at < standing.size {
      entry == standing[at]
    } else {
      found.is_empty() or has_with_any_id(waiting, entry)
    }
  }

  shelf.loss = if ours.loss == base.loss { theirs.loss } else { ours.loss }

  // The waiting pictures are last for now, and may have new ids. They come to the front, behind the
  // open one, but a backup's pictures stay at the end.
  waiting_ids = shelf.entries[standing.size..].map(entry => entry.id)
  open_id = if base.entries.has(ours.entries[0]) { ours.entries[0].id } else { waiting_ids[0] }
  shelf.bring_forward(open_id, waiting_ids[..waiting.size - count_new_at_end(base, ours)])
  shelf
}

// How many pictures come after the last one that's as old as `base`. Ids are given out in order, so
// the old ones are those below `base.next_id`. A backup adds its pictures at the end, while
// starting or opening one puts it first. So these are a backup's, or else every old picture has
// been open since they were.
fn count_new_at_end(base: Shelf, ours: Shelf) -> Int {
  // With no old picture left, nothing marks where a backup's begin.
  last_old = ours.entries.find_last_where(entry => entry.id < base.next_id) else return 0
  ours.entries[last_old + 1..].size
}

// Afterward `first` is open, and `next` follow it in order.
fn Shelf.bring_forward(edit self, first: Int, next: [Int]) {
  claim every entry: Entry { @entries.has(entry) == (old @entries).has(entry) }
  claim every entry in old @entries { entry.id != first or @entries[0] == entry }

  for id in reverse next {
    invariant every entry: Entry { @entries.has(entry) == (old @entries).has(entry) }

    @open(id)
  }

  @open(first)
}

// This tab has changed or deleted that very version. Its steps and its cropped part don't count,
// since another tab may have dropped them to make room.
fn is_outdated(entry: Entry, base: Shelf, ours: Shelf) -> Bool {
  base.entries.any(
    before => before.id == entry.id
      and before.work() == entry.work()
      and not ours.entries.has(before)
  )
}
