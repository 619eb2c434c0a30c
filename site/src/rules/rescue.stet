// Reads as much as it can of saved text that's damaged.
import json

import ./design { Design }
import ./shelf { Entry, Loss, Shelf }

// The page gives out ids from 0, so no other tab knows a picture by this one.
const unknown_id = -1

// Every picture that can be read, in order, or `fresh` if there's none.
pub fn rescued(text: Str, take fresh: Shelf) -> Shelf {
  doc = json.parse_with(text, lenient) catch _ {
    fresh.loss = Loss { count: 0, is_total: true }
    return fresh
  }

  items = (doc.at("entries").as_list() else json.no_items).list()
  found = items.filter_map(item => entry_in(item))
  loss = Loss { count: items.size - found.size, is_total: found.is_empty() }
  var shelf = if loss.is_total { fresh } else { Shelf.mended(found, id_in(doc.at("next_id"))) }
  if loss.is_total or loss.count > 0 { shelf.loss = loss }
  shelf
}

// The text may not be JSON, so this goes by how a list of steps is written. It leaves any list that
// has run into something else, and it leaves the cropped parts.
pub fn without_steps(text: Str) -> Text {
  opening = `"steps":[`
  pieces = text.split_text(opening).list()
  var lean = Text(pieces[0])
  for piece in pieces[1..] {
    rest = piece[piece.bytes.skip(0, step_letters)..]
    lean.add(opening + if rest.starts_with("]") { rest } else { piece })
  }

  lean
}

const step_letters = ascii_set_where(
  letter => letter is 'A'..='Z' | 'a'..='z' | '0'..='9' | '+' | '/' | '=' | '"' | ','
)

// What's wrong inside one picture mustn't make the whole text unreadable.
pub const lenient = json.Options { allow_duplicates: true, keep_deeper_raw: true }

fn entry_in(item: json.Node) -> Entry? {
  steps =
    (item.at("steps").as_list() else json.no_items).filter_map(step => Text(try step.as_text()))
  uncropped = item.at("uncropped").as_text().map(text => Text(text))
  Entry {
    id: id_in(item.at("id")),
    name: name_in(item),
    design: try design_in(item),
    steps,
    uncropped,
  }
}

// A huge id is taken for damage, since it could leave no room for the next.
fn id_in(number: json.Node) -> Int {
  Int(number.decode<u32>() catch _ { return unknown_id })
}

// The cells are the work, so they're worth keeping even without their name.
pub fn name_in(item: json.Node) -> Text { item.at("name").as_text() else "" }

// They're worth keeping without their givens too.
pub fn design_in(item: json.Node) -> Design? {
  rows = try rows_in(item.at("rows"))
  Design.parse(rows, rows_in(item.at("givens"))) else Design.parse(rows, none)
}

fn rows_in(list: json.Node) -> List<Text>? {
  list.decode<List<Text>>() catch _ { return none }
}
