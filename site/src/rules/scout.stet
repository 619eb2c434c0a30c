// Finds how much it would help to give each cell. The solver is too slow to try so many. This
// reasons in the same way, but since it may look at the picture, it only has to track which cells
// are known, and it remembers what each line made of them. No verdict rests on it.
import ./clue { clue_of }
import ./grid { Cell, longest_side }
import ./line { Mark, deduce }
import ./picture { Picture }
import ./solver { Marks }

// The cells of one line that are known, with a bit for each.
type Known = u32

// Lines are numbered as a round reads them: the rows, and then the columns.
pub type Scout { height: Int, lines: List<List<Bool>>, remembered: List<Map<Known, Known>> }
  claim 0 <= @height <= longest_side and 0 <= @lines.size - @height <= longest_side
  claim @remembered.size == @lines.size and every cells in @lines { cells.size <= longest_side }

pub spec fn Scout.is_sized_for(self, marks: Marks) -> Bool {
  @height == marks.height and @lines.size == marks.height + marks.width
}

pub fn Scout.new(picture: Picture) -> Scout {
  lines = picture.rows + picture.transposed().rows
  Scout { height: picture.height, remembered: List.filled(lines.size, Map<Known, Known>()), lines }
}

// For each cell, how many are undecided after that many rounds from just it and `marks`.
pub fn Scout.left_with_each(edit self, marks: Marks, cells: [Cell], rounds: Int) -> List<Int> {
  proved require @is_sized_for(marks) and every cell in cells { marks.has(cell) }
  claim @is_sized_for(marks) and result.size == cells.size
  claim never panics

  start = (marks.rows + marks.transposed().rows).map(line => known_in(line))
  var counts = List<Int>()
  for cell in cells {
    var known = copy start
    known[cell.y] |= 1 << cell.x
    known[@height + cell.x] |= 1 << cell.y
    for _ in 0..rounds {
      if not @read_lines(edit known) { break }
    }

    counts.push(marks.width * marks.height - known[..@height].sum(row => Int(row.count_ones())))
  }

  counts
}

// Does one round, and returns whether it decided anything.
fn Scout.read_lines(edit self, edit known: List<Known>) -> Bool {
  proved require known.size == @lines.size
  claim known.size == @lines.size and @lines == old @lines and @height == old @height
  claim never panics

  var has_decided = false
  for line in 0..known.size {
    fresh = @settle(line, known[line]) & ~known[line]
    if fresh == 0 { continue }
    has_decided = true
    known[line] |= fresh

    // The lines that cross this one learn of those cells too.
    (first, end, place) = if line < @height {
      (@height, known.size, line)
    } else {
      (0, @height, line - @height)
    }

    for across in first..end { known[across] |= ((fresh >> (across - first)) & 1) << place }
  }

  has_decided
}

fn Scout.settle(edit self, line: Int, before: Known) -> Known {
  if @remembered[line].get(before) is some(after) { return after }
  after = settled(@lines[line], before)
  @remembered[line][before] = after
  after
}

fn settled(cells: [Bool], known: Known) -> Known {
  proved require cells.size <= longest_side

  marks = List.filled_by(cells.size, at => {
    if (known >> at) & 1 == 0 { return Mark.undecided }
    if cells[at] { Mark.filled } else { Mark.blank }
  })

  known_in(deduce(clue_of(cells), marks))
}

fn known_in(marks: [Mark]) -> Known {
  var known: Known = 0
  for at, mark in marks {
    if mark != :undecided { known |= 1 << at }
  }

  known
}
