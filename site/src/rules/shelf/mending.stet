// Mends the ids of pictures that come from damaged text, or from two tabs.
part of shelf

// Shelves entries whose ids can't be trusted. Each keeps its id unless an earlier one has it, since
// another tab may be about to save under it.
pub fn Shelf.mended(found: [Entry], next_id: Int) -> Shelf {
  require found.size > 0

  // A repeated id or a wrong next id loses no picture, and nothing but an id changes.
  claim result.entries.size == found.size
  claim every at, entry in found {
    result.entries[at] == Entry { ..entry, id: result.entries[at].id }
  }

  claim every at, entry in found {
    result.entries[at].id == entry.id or any earlier in 0..at { found[earlier].id == entry.id }
  }

  var free_id =
    max(next_id, 1 + (found.map(entry => entry.id).max() else panic("there's an entry")))
  var entries = List<Entry>()
  for done, entry in found {
    invariant entries.size == done and every other in found { other.id < free_id }
    invariant every at, kept in entries {
      kept == Entry { ..found[at], id: kept.id }
        and kept.id < free_id
        and every earlier in 0..at { entries[earlier].id != kept.id }
    }

    invariant every at, kept in entries {
      kept.id == found[at].id
        or (every other in found { other.id < kept.id }
          and any earlier in 0..at { found[earlier].id == found[at].id })
    }

    if entries.any(earlier => earlier.id == entry.id) {
      entries.push(Entry { ..entry, id: free_id })
      free_id += 1
    } else {
      entries.push(entry)
    }
  }

  Shelf { entries, next_id: free_id }
}
