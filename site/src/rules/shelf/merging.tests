// "+Cow" starts a picture, "<Cow" restores it, "0" opens one, "0=Cow" renames it and "-0" deletes
// it.
fn after(base: Shelf, changes: Str) -> Shelf {
  var shelf = copy base
  for change in changes.words() {
    (id, name) = change.cut('=')
    match change[0] {
      '+' => shelf.add(change[1..], blank_design)
      '<' => _ = shelf.restore([Work { name: change[1..], design: blank_design }])
      '-' => shelf.remove(number(change[1..]))
      _ if name is some(new_name) => shelf.rename(number(id), new_name)
      else => shelf.open(number(id))
    }
  }

  shelf
}

fn number(text: Str) -> Int { text.to_int() else panic("that isn't an id") }

fn merged_titles(ours: Str, theirs: Str) -> Text {
  base = after(Shelf("Ant", blank_design), "+Bee")
  titles(Shelf.merged(base, after(base, ours), after(base, theirs)))
}

test merged_titles {
  "+Cow 0", ""              => "Ant Cow Bee"
  "+Cow +Doe", "+Elk -0"    => "Doe Cow Elk Bee"
  "<Cow <Doe", "+Elk"       => "Bee Elk Ant Cow Doe"
  "+Cow <Doe", "+Elk"       => "Cow Elk Bee Ant Doe"
  "+Cow 0 1", "+Elk"        => "Bee Elk Ant Cow"
  "+Cow <Doe -0 -1", "+Elk" => "Cow Doe Elk"
  "1=Cow", "0 0=Elk"        => "Cow Elk"
  "1=Cow", "1=Elk"          => "Cow Elk Ant"
  "1=Cow", "-1"             => "Cow Ant"
  "-0", "0=Elk"             => "Bee Elk"
  "-0", "+Elk"              => "Bee Elk"
  "-0", "-1"                => "Untitled"
}
