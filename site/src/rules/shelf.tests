fn titles(shelf: Shelf) -> Text { shelf.entries.map(entry => Text(entry.title())).join(" ") }

test "the picture that was opened last comes first, and the shelf is never empty" {
  var shelf = Shelf("Ant", blank_design)
  shelf.add("Bee", blank_design)
  shelf.add("Cow", blank_design)
  shelf.open(0)
  expect titles(shelf) == "Ant Cow Bee"
  shelf.remove(2)
  shelf.remove(0)
  shelf.remove(0)
  expect titles(shelf) == "Bee"
  shelf.remove(1)
  expect titles(shelf) == "Untitled"
}

fn steps_after_dropping(count: Size) -> Text {
  var shelf = Shelf("Ant", blank_design)
  shelf.update(Entry { ..shelf.entries[0], steps: ["a", "b"] })
  shelf.add("Bee", blank_design)
  shelf.update(Entry { ..shelf.entries[0], steps: ["x", "y"] })
  shelf.drop_history(count)
  shelf.entries.map(entry => entry.steps.join("")).join("|")
}

test steps_after_dropping {
  0 => "xy|ab"
  1 => "xy|b"
  3 => "y|"
  9 => "|"
}

test "what was cropped from a picture goes after its steps" {
  var shelf = Shelf("Ant", blank_design)
  shelf.update(Entry { ..shelf.entries[0], steps: ["a"], uncropped: "whole" })
  shelf.drop_history(1)
  expect shelf.entries[0].uncropped == "whole" and shelf.has_history()
  shelf.drop_history(1)
  expect shelf.entries[0].uncropped is none and not shelf.has_history()
}

fn is_readable(ids: [Int], next_id: Int) -> Bool {
  entries = ids.map(id => `{"name":"","rows":["#.","##"],"id":` + "{id}}").join(",")
  json.try_decode<Shelf>(`{"entries":[` + entries + `],"next_id":` + "{next_id}}") is not none
}

test is_readable {
  [0], 1       => true
  [4, 0, 2], 9 => true
  [0], 0       => false
  [0, 5], 1    => false
  [1, 0, 1], 2 => false
}
