// Tests write a filled cell as "#", a blank one as ".", and an undecided one as "?".
import ./clue { clue_of }
import ./design { Design }
import ./grid { Grid }
import ./line { Mark }
import ./picture { Picture }

pub fn line_of(text: Str) -> List<Bool> { text.bytes.map(letter => letter == '#') }

pub fn marks_of(text: Str) -> List<Mark> { text.bytes.map(letter => mark_of(letter)) }

table mark_of(letter: u8) -> Mark {
  '#'  => :filled
  '.'  => :blank
  else => :undecided
}

// A slow, plain model of `line.settle`, which tries every way to finish the line.
pub fn settle_by_trial(wanted: [Size], marks: [Mark]) -> List<Mark> {
  fitting = completions(marks).filter(cells => clue_of(cells) == wanted)
  List.filled_by(marks.size, at => {
    if fitting.all(cells => cells[at]) { return Mark.filled }
    if fitting.any(cells => cells[at]) { Mark.undecided } else { Mark.blank }
  })
}

fn completions(marks: [Mark]) -> List<List<Bool>> {
  mark = marks.last() else return [[]]
  var lines = List<List<Bool>>()
  for start in completions(marks[..marks.size - 1]) {
    if mark != :blank { lines.push(start + [true]) }
    if mark != :filled { lines.push(start + [false]) }
  }

  lines
}

// Spaces separate the rows.
pub fn picture_of(text: Str) -> Picture {
  picture.parse(text.words().list().map(row => Text(row))) else panic("that isn't a picture")
}

// A given is "X" if it's filled, and "o" if it's blank.
pub fn design_of(text: Str) -> Design {
  Design.of(
    picture_of(text.replace("X", "#").replace("o", ".")),
    picture_of(text.replace("#", ".").replace("X", "#").replace("o", "#")),
  )
}

// Each cell is (x, y).
pub fn giving(painted: Picture, cells: [(Int, Int)]) -> Design {
  Design.of(painted, Grid.filled_by(painted.width, painted.height, (x, y) => cells.has((x, y))))
}

pub const snowman = picture_of("""
  .....#####.....
  .....#####.....
  ...#########...
  ....#.....#....
  ....#.#.#.#....
  ....#..#..#....
  #....#...#....#
  .#..#.###.#..#.
  ..##.......##..
  ..#....#....#..
  ..#.........#..
  ..#....#....#..
  ..#.........#..
  ...#.......#...
  ....#######....
  """)
