// A second plain solver, which is quick enough for puzzles of real size. It lists every way to lay
// out each clue, and crosses off those that disagree with what's known. It shares no code with the
// real solver, not even to write the clues.
import ./design { Design }
import ./line { Mark }

// The filled cells of a line, with a bit for each.
type Layout = Int

pub type Known = List<List<Mark>>

// Each round has what's known after its rows, and after its columns.
pub data Working { rounds: List<(Known, Known)>, known: Known }

pub fn Working.undecided(self) -> Int { @known.sum(row => row.count(mark => mark == :undecided)) }

// A reader begins with each given, as it's painted.
fn known_at_first(design: Design) -> Known {
  var known = List.filled(design.picture.height, List.filled(design.picture.width, Mark.undecided))
  for cell in design.mask().cells_with(true) {
    known[cell.y][cell.x] = if design.picture.at(cell) { :filled } else { :blank }
  }

  known
}

pub fn solve_by_layouts(design: Design) -> Working {
  picture = design.picture
  var rows = picture.rows.map(row => layouts_like(row))
  var columns = List.filled_by(picture.width, x => layouts_like(picture.rows.map(row => row[x])))
  var known = known_at_first(design)
  var rounds = List<(Known, Known)>()
  loop {
    before = copy known
    for y in 0..picture.height { known[y] = cross_off(edit rows[y], known[y]) }
    after_rows = copy known
    for x in 0..picture.width {
      for y, mark in cross_off(edit columns[x], known.map(row => row[x])) { known[y][x] = mark }
    }

    if known == before { return Working { rounds, known } }
    rounds.push((after_rows, known))
  }
}

// Drops the layouts that disagree with the marks, and returns what the rest agree on.
fn cross_off(edit layouts: List<Layout>, marks: [Mark]) -> List<Mark> {
  (filled, blank) = (bits_of(marks, :filled), bits_of(marks, :blank))
  layouts.retain(layout => (layout & filled) == filled and (layout & blank) == 0)
  var in_all = -1, in_any = 0
  for layout in layouts {
    in_all &= layout
    in_any |= layout
  }

  List.filled_by(marks.size, at => {
    if (in_all >> at) & 1 == 1 { return Mark.filled }
    if (in_any >> at) & 1 == 1 { Mark.undecided } else { Mark.blank }
  })
}

fn bits_of(marks: [Mark], wanted: Mark) -> Int {
  var bits = 0
  for at, mark in marks {
    if mark == wanted { bits |= 1 << at }
  }

  bits
}

// All the lines that have the same runs as this one.
fn layouts_like(line: [Bool]) -> List<Layout> {
  text = line.map(is_filled => if is_filled { "#" } else { " " }).join("")
  var layouts = List<Layout>()
  lay_out(edit layouts, text.words().list().map(word => Int(word.size)), 0, line.size, 0)
  layouts
}

// Adds each way to put these runs in the cells `from..to`, beside those that are already `placed`.
fn lay_out(edit layouts: List<Layout>, runs: [Int], from: Int, to: Int, placed: Layout) {
  run = runs.first() else {
    layouts.push(placed)
    return
  }

  needed = runs.sum() + runs.size - 1
  for start in from..=to - needed {
    lay_out(edit layouts, runs[1..], start + run + 1, to, placed | (((1 << run) - 1) << start))
  }
}
