import ./helpers { line_of }

expect clue_of(line_of("##.#..###")) == [2, 1, 3]
expect clue_of(line_of("..#.##..")) == [1, 2]
expect clue_of(line_of("#####")) == [5]
expect clue_of(line_of(".....")).is_empty()
expect clue_of([]).is_empty()

test "a clue has the lengths of the words in its line" (line: List<Bool>) {
  text = line.map(is_filled => if is_filled { "#" } else { " " }).join("")
  expect clue_of(line) == text.words().list().map(word => word.size)
}
