import ./helpers { design_of }

fn verdict_of(text: Str) -> Verdict { Puzzle(design_of(text)).verdict() }

expect verdict_of("... ...") == :unpainted
expect verdict_of("#. .#") == :stuck(4)
expect verdict_of("#### .... #... .#..") == :stuck(4)
expect verdict_of("## ##") == :ready(:gentle)
expect verdict_of("Xo oX") == :ready(:gentle)
expect verdict_of("#### .... #o.. .#..") == :ready(:gentle)
expect verdict_of("X### o... #... .#..") == :stuck(4)
expect verdict_of("oo oo") == :unpainted

expect [1, 2, 3, 4, 5, 7, 8, 40].map(rounds => difficulty(rounds).stars) == [1, 1, 2, 2, 3, 3, 4, 4]

// These clues have just one answer, but it takes a trial to find it.
test "having only one answer doesn't make a puzzle ready" {
  expect verdict_of(".##. #..#") == :stuck(8)
}
