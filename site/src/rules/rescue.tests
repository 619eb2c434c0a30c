import ./helpers { design_of }
import ./picture { to_text }
import ./random_pictures { speckled }
import ./shelf { blank_design }

fn rescue(text: Str) -> Shelf { rescued(text, Shelf("Fresh", blank_design)) }

table Id   | text: Str {
  zero     | "0"
  one      | "1"
  nine     | "9"
  negative | "-1"
  largest  | "9223372036854775807"
  word     | `"one"`
  null     | "null"
}

table Damage   | text: Str {
  short_row    | `{"id":1,"name":"B","rows":["##","#"]}`
  stray_letter | `{"id":1,"name":"B","rows":["##","#x"]}`
  numbers      | `{"id":1,"name":"B","rows":[1,2]}`
  no_rows      | `{"id":1,"name":"B","name":"B"}`
  null         | "null"
}

type Item = sound(Id, seed: u32) | damaged(Damage)

test "every sound picture is kept in order, whatever its id, and the rest are counted" (
  items: List<Item>,
  next_id: Id,
) {
  var texts = List<Text>(), sound = List<(Text, Design)>()
  for item in items {
    match item {
      :sound(id, seed) => {
        picture = speckled(4, 3, seed)
        sound.push(("No. {seed}", Design(picture)))
        texts.push(
          json.object()
            .raw("id", id.text)
            .text("name", "No. {seed}")
            .texts("rows", to_text(picture))
            .finish()
        )
      }
      :damaged(damage) => texts.push(damage.text)
    }
  }

  shelf = rescue(json.object().raw_list("entries", texts).raw("next_id", next_id.text).finish())
  kept = shelf.entries.map(entry => (entry.name, entry.design))
  count = items.count(item => item is :damaged(_))
  if sound.is_empty() {
    expect kept == [("Fresh", blank_design)] and shelf.loss == Loss { count, is_total: true }
  } else {
    expect kept == sound
    expect shelf.loss == if count == 0 { none } else { some(Loss { count, is_total: false }) }
  }

  expect json.try_decode<Shelf>(json.encode(shelf)) == shelf
}

test "only a repeated id changes, and not to one that a deleted picture had" {
  entries = [4, 2, 4].map(id => json.fill(`{"id":?,"name":"","rows":["#.","##"]}`, id)).join(",")
  expect rescue(`{"next_id":7,"entries":[` + entries + "]}").entries.map(it => it.id) == [4, 2, 7]
}

test "cells are kept even if all else is missing" {
  shelf = rescue(`{"entries":[{"rows":["#.","##"]}]}`)
  expect shelf.entries.map(it => (it.name, it.design)) == [("", design_of("#. ##"))]
  expect shelf.loss is none
}

test "a picture whose givens are damaged is kept without them, and the others keep theirs" {
  damage = each("7", `"##"`, "[]", "[1,2]", `["##","#"]`, `["##","#x"]`, `["###","..."]`)
  text = `{"next_id":2,"entries":[{"id":0,"name":"A","rows":["#.","##"],"givens":`
    + damage
    + `},{"id":1,"name":"B","rows":["#.","##"],"givens":["##",".."]}]}`

  // So the page keeps a copy of the text.
  expect json.try_decode<Shelf>(text) is none
  expect rescue(text).entries.map(it => it.design) == [design_of("#. ##"), design_of("Xo ##")]
  expect rescue(text).loss is none
}

test "text with no list of pictures is a total loss" {
  shelf = rescue(each("", `{"entries":[{"id":0,`, "[]", "7", `{"entries":7}`))
  expect shelf.entries[0].name == "Fresh" and shelf.loss == Loss { count: 0, is_total: true }
}

test without_steps {
  ""                                => ""
  `[{"steps":["Ag+/9=","Ag"]},{"rows":["#"],"steps":["Ag"]` => `[{"steps":[]},{"rows":["#"],"steps":[]`
  `[{"steps":["Ag"},{"rows":["#"]}` => `[{"steps":["Ag"},{"rows":["#"]}`
}
