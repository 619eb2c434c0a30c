fn titles(shelf: Shelf) -> Text { shelf.entries.map(entry => Text(entry.title())).join(" ") }

test "the picture that was opened last comes first, and the shelf is never empty" {
  var shelf = Shelf("Ant", fresh_picture)
  shelf.add("Bee", fresh_picture)
  shelf.add("Cow", fresh_picture)
  shelf.open(0)
  expect titles(shelf) == "Ant Cow Bee"
  shelf.remove(2)
  shelf.remove(0)
  shelf.remove(0)
  expect titles(shelf) == "Bee"
  shelf.remove(1)
  expect titles(shelf) == "Untitled"
}
