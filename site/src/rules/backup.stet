// The file that has all of someone's pictures, with their names and givens.
import json { Json }

import ./rescue { design_in, lenient, name_in }
import ./shelf { Entry }
import ./work { Work }

// This tells a backup from any other JSON.
const backup_kind = "Picture Logic backup"

data BackupFile { kind: Text, pictures: List<Work> }

BackupFile is Json { is_saved = true }

pub data Contents { works: List<Work>, unreadable: Int }

pub fn backup_of(entries: [Entry]) -> Text {
  // Every picture comes back exactly as it was saved, in order.
  claim contents_of(result) is some(contents)
    and contents.unreadable == 0
    and contents.works.size == entries.size
    and every at, entry in entries {
      contents.works[at].name == entry.name and contents.works[at].design == entry.design
    }

  json.encode(BackupFile { kind: backup_kind, pictures: entries.map(entry => entry.work()) })
}

// It's none if the text isn't a backup.
pub fn contents_of(text: Str) -> Contents? {
  file = json.try_decode<BackupFile>(text) else return contents_of_damaged(text)
  if file.kind != backup_kind { return none }
  Contents { works: file.pictures, unreadable: 0 }
}

fn contents_of_damaged(text: Str) -> Contents? {
  doc = json.parse_with(text, lenient) catch _ { return none }
  if doc.at("kind").as_text() != backup_kind { return none }
  items = (try doc.at("pictures").as_list()).list()
  works = items.filter_map(item => Work { name: name_in(item), design: try design_in(item) })
  Contents { works, unreadable: items.size - works.size }
}
