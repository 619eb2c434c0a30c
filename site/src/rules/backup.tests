import ./grid { Side }
import ./helpers { picture_of }
import ./model { speckled }
import ./shelf { Shelf }

test "any pictures come back from a backup, with their names" (
  drawn: List<(Text, Side, Side, u32)>,
) {
  works = drawn.map(((name, width, height, seed)) => Work {
    name,
    picture: speckled(width, height, seed),
  })

  entries = works.map(work => Entry { id: 0, name: work.name, picture: work.picture })
  expect contents_of(backup_of(entries)) == Contents { works, unreadable: 0 }
}

test "a backup has no steps" {
  entry = Entry { id: 7, name: " Ant", picture: picture_of("#. ##"), steps: ["step"] }
  expect backup_of([entry])
    == `{"kind":"Picture Logic backup","pictures":[{"name":" Ant","rows":["#.","##"]}]}`
}

test "other text isn't taken for a backup" {
  expect contents_of(
    each(
      "",
      "[]",
      `{"pictures":[]}`,
      `{"kind":"photos","pictures":[]}`,
      `{"kind":"Picture Logic backup"}`,
      `{"kind":"Picture Logic backup","pictures":[{"na`,
    )
  ) is none
}

test "a picture is skipped only if its name, size and cells were all here before" {
  ant = Work { name: "Ant", picture: picture_of("#. .. ..") }
  renamed = Work { ..ant, name: "ant" }
  reshaped = Work { ..ant, picture: picture_of("#.. ...") }
  repainted = Work { ..ant, picture: picture_of("## .. ..") }
  var shelf = Shelf(ant.name, ant.picture)
  expect shelf.restore([renamed, ant, reshaped, repainted, renamed]) == 4
  expect shelf.entries.map(entry => entry.work()) == [ant, renamed, reshaped, repainted, renamed]
}
