// Saves a backup file, and opens one.
import ../rules/backup { backup_of, contents_of }
import ./studio

pub data Tally { added: Int, skipped: Int, unreadable: Int }

// How many pictures the last damaged backup lost, until that warning is dismissed.
pub var unreadable = 0

pub fn dismiss_warning() { @unreadable = 0 }

pub fn save() {
  text = backup_of(studio.entries)
  Files.download(Files.from_bytes("picture-logic-backup.json", "application/json", text))
}

// It's none if the file isn't a backup.
pub fn open(file: File) -> Tally? {
  contents = try contents_of(try await Files.read_text(file))
  added = studio.restore(contents.works)
  if contents.unreadable > 0 { @unreadable = contents.unreadable }
  Tally { added, skipped: contents.works.size - added, unreadable: contents.unreadable }
}
