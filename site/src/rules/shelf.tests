fn titles(shelf: Shelf) -> Text { shelf.entries.map(entry => Text(entry.title())).join(" ") }

test "the picture that was opened last comes first, and the shelf is never empty" {
  var shelf = Shelf("Ant", blank_design)
  shelf.add("Bee", blank_design)
  shelf.add("Cow", blank_design)
  shelf.open(0)
  expect titles(shelf) == "Ant Cow Bee"
  shelf.remove(2)
  shelf.remove(0)
  shelf.remove(0)
  expect titles(shelf) == "Bee"
  shelf.remove(1)
  expect titles(shelf) == "Untitled"
}

fn steps_after_dropping(count: Size) -> Text {
  var shelf = Shelf("Ant", blank_design)
  shelf.update(Entry { ..shelf.entries[0], steps: ["a", "b"] })
  shelf.add("Bee", blank_design)
  shelf.update(Entry { ..shelf.entries[0], steps: ["x", "y"] })
  shelf.drop_history(count)
  shelf.entries.map(entry => entry.steps.join("")).join("|")
}

test steps_after_dropping {
  0 => "xy|ab"
  1 => "xy|b"
  3 => "y|"
  9 => "|"
}

test "what was cropped from a picture goes after its steps" {
  var shelf = Shelf("Ant", blank_design)
  shelf.update(Entry { ..shelf.entries[0], steps: ["a"], uncropped: "whole" })
  shelf.drop_history(1)
  expect shelf.entries[0].uncropped == "whole" and shelf.has_history()
  shelf.drop_history(1)
  expect shelf.entries[0].uncropped is none and not shelf.has_history()
}

fn is_readable(ids: [Int], next_id: Int) -> Bool {
  entries = ids.map(id => `{"name":"","rows":["#.","##"],"id":` + "{id}}").join(",")
  json.try_decode<Shelf>(`{"entries":[` + entries + `],"next_id":` + "{next_id}}") is not none
}

test is_readable {
  [0], 1       => true
  [4, 0, 2], 9 => true
  [0], 0       => false
  [0, 5], 1    => false
  [1, 0, 1], 2 => false
}

// "+Cow" starts a picture, "<Cow" restores it, "0" opens one, "0=Cow" renames it and "-0" deletes
// it.
fn after(base: Shelf, changes: Str) -> Shelf {
  var shelf = copy base
  for change in changes.words() {
    (id, name) = change.cut('=')
    match change[0] {
      '+' => shelf.add(change[1..], blank_design)
      '<' => _ = shelf.restore([Work { name: change[1..], design: blank_design }])
      '-' => shelf.remove(number(change[1..]))
      _ if name is some(new_name) => shelf.rename(number(id), new_name)
      else => shelf.open(number(id))
    }
  }

  shelf
}

fn number(text: Str) -> Int { text.to_int() else panic("that isn't an id") }

fn merged_titles(ours: Str, theirs: Str) -> Text {
  base = after(Shelf("Ant", blank_design), "+Bee")
  titles(Shelf.merged(base, after(base, ours), after(base, theirs)))
}

test merged_titles {
  "+Cow 0", ""           => "Ant Cow Bee"
  "+Cow +Doe", "+Elk -0" => "Doe Cow Elk Bee"
  "<Cow <Doe", "+Elk"    => "Bee Elk Ant Cow Doe"
  "1=Cow", "0 0=Elk"     => "Cow Elk"
  "1=Cow", "1=Elk"       => "Cow Elk Ant"
  "1=Cow", "-1"          => "Cow Ant"
  "-0", "0=Elk"          => "Bee Elk"
  "-0", "+Elk"           => "Bee Elk"
  "-0", "-1"             => "Untitled"
}
