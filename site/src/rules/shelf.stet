// All of someone's pictures, as they're saved in the browser.
import json { Json }

import ./picture { Picture, blank, parse, to_text }

pub const fresh_picture = blank(15, 15)

pub data Entry { key id: Int, name: Text, picture: Picture }

pub fn Entry.title(self) -> Str {
  if @name.is_blank() { "Untitled" } else { @name.trim() }
}

pub data SavedEntry { id: Int, name: Text, rows: List<Text> }

pub Entry is StandIn {
  fn stand_in(self) -> SavedEntry { SavedEntry { id: @id, name: @name, rows: to_text(@picture) } }

  fn from_stand_in(take saved: SavedEntry) -> Entry? {
    Entry { id: saved.id, name: saved.name, picture: try parse(saved.rows) }
  }
}

// The first entry is the open one, and the rest follow in the order that they were last open.
pub type Shelf { pub readonly entries: List<Entry>, next_id: Int }
  // There's always a picture to work on.
  claim @entries.size > 0

pub Shelf is Json

pub fn Shelf.new(name: Str, picture: Picture) -> Shelf {
  Shelf { entries: [Entry { id: 0, name, picture }], next_id: 1 }
}

pub fn Shelf.add(edit self, name: Str, picture: Picture) {
  // Starting a picture never replaces another.
  claim @entries[1..] == old @entries

  @entries.insert(0, Entry { id: @next_id, name, picture })
  @next_id += 1
}

pub fn Shelf.open(edit self, id: Int) {
  at = @entries.find_where(entry => entry.id == id) else return
  entry = @entries.remove(at)
  @entries.insert(0, entry)
}

pub fn Shelf.update(edit self, changed: Entry) {
  at = @entries.find_where(entry => entry.id == changed.id) else return
  @entries[at] = changed
}

pub fn Shelf.remove(edit self, id: Int) {
  // Deleting one picture loses no other.
  claim every entry in old @entries { entry.id == id or @entries.has(entry) }

  if @entries.size == 1 and @entries[0].id == id { @add("", fresh_picture) }
  at = @entries.find_where(entry => entry.id == id) else return
  _ = @entries.remove(at)
}
