part of shelf

proof fn only_one_has_its_id(entries: [Entry], at: Int, id: Int) {
  require 0 <= at < entries.size
  require every other, entry in entries { (entry.id == id) == (other == at) }
  claim entries.filter(entry => entry.id == id) == [entries[at]]
  claim others(entries, id) == entries[..at] + entries[at + 1..]

  (before, after) = (entries[..at], entries[at + 1..])
  prove before.filter(entry => entry.id == id).is_empty() and others(before, id) == before
  prove after.filter(entry => entry.id == id).is_empty() and others(after, id) == after
}
