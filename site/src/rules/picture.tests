import ./helpers { picture_of }

test "rows are read from the left, and columns from the top" {
  clues = Clues.of(picture_of("##.#. #.... ..... #.##."))
  expect clues.rows == [[2, 1], [1], [], [1, 2]]
  expect clues.columns == [[2, 1], [1], [1], [1, 1], []]
}

test "a picture reads back from its text" (width: Side, height: Side, seed: u8) {
  picture = Grid.filled_by(width, height, (x, y) => (x * x + y * Int(seed)) % 3 == 0)
  expect parse(to_text(picture)) == picture
}

test "text that isn't a picture is refused" {
  expect parse([]) is none
  expect parse(["##"]) is none
  expect parse(["##", "###"]) is none
  expect parse(["##", "#x"]) is none
  expect parse(["#".repeat(26), "#".repeat(26)]) is none
}
