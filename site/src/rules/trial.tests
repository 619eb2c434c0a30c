// A slow, plain solver to compare the real one with. It goes a cell at a time, and finds what a
// line decides by trying every way to finish it. It shares no code with the one in layouts.tests,
// so that one slip can't change both.
import ./clue { clue_of }
import ./design { Design }
import ./line { Mark }

pub data Outcome { rows: List<List<Mark>>, rounds: Int, undecided: Int }

pub fn solve_by_trial(design: Design) -> Outcome {
  picture = design.picture
  var rows = List.filled(picture.height, List.filled(picture.width, Mark.undecided))
  for given in design.mask().cells_with(true) {
    rows[given.y][given.x] = if picture.at(given) { :filled } else { :blank }
  }

  var rounds = 0
  loop {
    before = copy rows
    for y, painted in picture.rows { rows[y] = settle_by_trial(clue_of(painted), rows[y]) }
    for x in 0..picture.width {
      wanted = clue_of(picture.rows.map(row => row[x]))
      for y, mark in settle_by_trial(wanted, rows.map(row => row[x])) { rows[y][x] = mark }
    }

    if rows == before { break }
    rounds += 1
  }

  undecided = rows.sum(row => row.count(mark => mark == :undecided))
  Outcome { rows, rounds, undecided }
}

// A slow, plain model of `line.settle`, which tries every way to finish the line.
pub fn settle_by_trial(wanted: [Size], marks: [Mark]) -> List<Mark> {
  fitting = completions(marks).filter(cells => clue_of(cells) == wanted)
  List.filled_by(marks.size, at => {
    if fitting.all(cells => cells[at]) { return Mark.filled }
    if fitting.any(cells => cells[at]) { Mark.undecided } else { Mark.blank }
  })
}

fn completions(marks: [Mark]) -> List<List<Bool>> {
  mark = marks.last() else return [[]]
  var lines = List<List<Bool>>()
  for start in completions(marks[..marks.size - 1]) {
    if mark != :blank { lines.push(start + [true]) }
    if mark != :filled { lines.push(start + [false]) }
  }

  lines
}
