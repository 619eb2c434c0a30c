// Tests write a filled cell as "#", a blank one as ".", and an undecided one as "?".
import ./design { Design }
import ./grid { Grid }
import ./line { Mark }
import ./picture { Picture }

pub fn line_of(text: Str) -> List<Bool> { text.bytes.map(letter => letter == '#') }

pub fn marks_of(text: Str) -> List<Mark> { text.bytes.map(letter => mark_of(letter)) }

table mark_of(letter: u8) -> Mark {
  '#'  => :filled
  '.'  => :blank
  else => :undecided
}

// Spaces separate the rows.
pub fn picture_of(text: Str) -> Picture {
  picture.parse(text.words().list().map(row => Text(row))) else panic("that isn't a picture")
}

// A given is "X" if it's filled, and "o" if it's blank.
pub fn design_of(text: Str) -> Design {
  Design.of(
    picture_of(text.replace("X", "#").replace("o", ".")),
    picture_of(text.replace("#", ".").replace("X", "#").replace("o", "#")),
  )
}

// Each cell is (x, y).
pub fn giving(painted: Picture, cells: [(Int, Int)]) -> Design {
  Design.of(painted, Grid.filled_by(painted.width, painted.height, (x, y) => cells.has((x, y))))
}

pub const snowman = picture_of("""
  .....#####.....
  .....#####.....
  ...#########...
  ....#.....#....
  ....#.#.#.#....
  ....#..#..#....
  #....#...#....#
  .#..#.###.#..#.
  ..##.......##..
  ..#....#....#..
  ..#.........#..
  ..#....#....#..
  ..#.........#..
  ...#.......#...
  ....#######....
  """)
