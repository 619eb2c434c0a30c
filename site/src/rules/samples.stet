// Pictures to start from.
import ./picture { Picture }

fn drawn(text: Str) -> Picture {
  picture.parse(text.lines().map(row => Text(row))) else panic("a sample isn't a picture")
}

// The page opens with this one. Its steam could curl either way, so there's something to mend.
pub const teacup = drawn("""
  ....#...#......
  ...#...#.......
  ....#...#......
  ...#...#.......
  ...............
  .###########...
  .#.###########.
  .#.#########.##
  .#.#########..#
  .#.#########.##
  .##.##########.
  ..#########....
  ...#######.....
  #############..
  .###########...
  """)
