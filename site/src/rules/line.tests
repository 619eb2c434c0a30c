import ./clue { clue_of }
import ./helpers { marks_of }
import ./trial { settle_by_trial }

fn settles(runs: [Size], before: Str, after: Str) -> Bool {
  settle(Pattern(runs), marks_of(before)) == marks_of(after)
}

expect settles([], "????", "....")
expect settles([4], "????", "####")
expect settles([3], "?????", "??#??")
expect settles([2, 2], "?????", "##.##")
expect settles([2], "?????", "?????")
expect settles([2], "#????", "##...")
expect settles([3], "??.????", "...?##?")
expect settles([1, 1], "??#??", "?.#.?")

test "the longest lines are settled, with the most runs and with the longest run" {
  expect settles([1; 13], "?".repeat(25), "#.".repeat(12) + "#")
  expect settles([25], "?".repeat(25), "#".repeat(25))
  expect settles([24], "?".repeat(25), "?{"#".repeat(23)}?")
}

test "settling finds all that trying every line finds, for every short line and any known cells" {
  size = each(1..=6)
  for cells in 0..1 << size {
    runs = clue_of(List.filled_by(size, at => (cells >> at) & 1 == 1))
    for known in 0..1 << size {
      marks = List.filled_by(size, at => {
        if (known >> at) & 1 == 0 { return Mark.undecided }
        if (cells >> at) & 1 == 1 { Mark.filled } else { Mark.blank }
      })

      expect settle(Pattern(runs), marks) == settle_by_trial(runs, marks)
    }
  }
}
