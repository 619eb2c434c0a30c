import ./grid { Side }
import ./helpers { design_of }
import ./random_pictures { speckled, with_some_givens }
import ./shelf { Shelf }

test "any pictures come back from a backup, with their names and givens" (
  drawn: List<(Text, Side, Side, u32)>,
) {
  works = drawn.map(((name, width, height, seed)) => Work {
    name,
    design: with_some_givens(speckled(width, height, seed), seed, percent: 1),
  })

  entries = works.map(work => Entry { id: 0, name: work.name, design: work.design })
  expect contents_of(backup_of(entries)) == Contents { works, unreadable: 0 }
}

test "a backup has no steps" {
  entry = Entry { id: 7, name: " Ant", design: design_of("#. ##"), steps: ["step"] }
  expect backup_of([entry])
    == `{"kind":"Picture Logic backup","pictures":[{"name":" Ant","rows":["#.","##"]}]}`
}

test "text that isn't a whole backup isn't taken for one" {
  expect contents_of(
    each(
      "",
      "[]",
      `{"pictures":[]}`,
      `{"kind":"photos","pictures":[]}`,
      `{"kind":"Picture Logic backup"}`,
      `{"kind":"Picture Logic backup","pictures":[{"na`,
    )
  ) is none
}

test "a picture is skipped only if its name, size and cells were all here before" {
  ant = Work { name: "Ant", design: design_of("#. .. ..") }
  renamed = Work { ..ant, name: "ant" }
  reshaped = Work { ..ant, design: design_of("#.. ...") }
  repainted = Work { ..ant, design: design_of("## .. ..") }
  var shelf = Shelf(ant.name, ant.design)
  expect shelf.restore([renamed, ant, reshaped, repainted, renamed]) == 4
  expect shelf.entries.map(entry => entry.work()) == [ant, renamed, reshaped, repainted, renamed]
}

test "a picture is skipped only if its givens match too" {
  works = ["#. ..", "X. ..", "#o .."].map(text => Work { name: "Ant", design: design_of(text) })
  own = works[each(0..3)]
  var shelf = Shelf(own.name, own.design)
  expect shelf.restore(works) == 2 and shelf.restore(works) == 0
}

test "a picture whose givens are damaged is kept without them, and the others keep theirs" {
  text = `{"kind":"Picture Logic backup","pictures":[{"name":"A","rows":["#.",".."],"givens":7},`
    + `{"name":"B","rows":["#.",".."],"givens":["##",".."]}]}`
  contents = contents_of(text) else panic("it's a backup")
  expect contents.works.map(work => work.design) == [design_of("#. .."), design_of("Xo ..")]
  expect contents.unreadable == 0
}
