// Finds the grid, its cells and the clues' numbers in a figure's pixels, as a reader's eye would.
// It knows the size of a cell, and nothing else of how the figure was laid out.
import ./bitmap { Bitmap, black, white }

const cell_pixels = 80

// A heavy line covers this many pixels on each side of a cell's edge.
const line_reach = 2

// The clues are closer than this to the grid, and a mark isn't to the clues.
const mark_gap = 20

// `cells` has "#" for a black cell, "." for a white one, "o" for a dot and "?" for any other, with
// a space between rows. Each clue has the picture of the number in each of its boxes. `mark` is
// whatever stands above them all.
pub data Scan { cells: Text, rows: List<List<Bitmap>>, columns: List<List<Bitmap>>, mark: Bitmap? }

pub fn scan(image: Bitmap) -> Scan {
  match spans(image.height, mark_gap, y => image.row(y)) {
    [_] => scan_board(image)
    [mark, _] => Scan {
      ..scan_board(image.cropped(0, mark.end, image.width, image.height - mark.end)),
      mark: clear_of_edges(image.cropped(0, 0, image.width, mark.end + 1)),
    }
    else => panic("there's more than a board and a mark")
  }
}

fn scan_board(figure: Bitmap) -> Scan {
  // The grid's border is the last thing on the right and at the foot.
  (right, bottom) = (inked_columns(figure).end, inked_rows(figure).end)
  (left, top) =
    (inked_columns(figure.row(bottom - 1)).start, inked_rows(figure.column(right - 1)).start)
  (width, height) = (cells_across(right - left), cells_across(bottom - top))

  // The edge of the first column's boxes takes the corner's last pixel.
  if not figure.cropped(0, 0, left + line_reach - 1, top).is_all(white) {
    panic("there's ink in the corner")
  }

  xs = List.filled_by(width, x => left + line_reach + x * cell_pixels)
  ys = List.filled_by(height, y => top + line_reach + y * cell_pixels)
  Scan {
    cells: ys.map(y => xs.map(x => cell_at(figure, x, y)).join("")).join(" "),
    rows: ys.map(y => numbers_across(figure.cropped(0, y, left, cell_pixels))),
    columns: xs.map(x => numbers_down(figure.cropped(x, 0, cell_pixels, top))),
    mark: none,
  }
}

fn cells_across(pixels: Int) -> Int {
  if pixels % cell_pixels != 2 * line_reach { panic("the grid isn't a whole number of cells") }
  pixels / cell_pixels
}

fn cell_at(figure: Bitmap, left: Int, top: Int) -> Text {
  (half, inner) = (cell_pixels / 2, cell_pixels - 2 * line_reach)
  is_ruled = figure.at(left, top + half) != white and figure.at(left + half, top) != white
  inside = figure.cropped(left + line_reach, top + line_reach, inner, inner)
  if inside.is_all(black) { return "#" }
  if not is_ruled { return "?" }
  if inside.is_all(white) { "." } else if is_dot(inside) { "o" } else { "?" }
}

// A dot is black, round and in the middle, and is from a fifth to a half as wide as its cell.
fn is_dot(cell: Bitmap) -> Bool {
  span = inked_columns(cell)
  span == inked_rows(cell)
    and span.start + span.end == cell.width
    and cell.width / 5 <= span.size() <= cell.width / 2
    and cell.at(cell.width / 2, cell.height / 2) == black
    and cell.at(span.start, span.start) == white
}

fn numbers_across(strip: Bitmap) -> List<Bitmap> {
  boxes(strip.width, x => strip.column(x))
    .map(span => number_in(strip.cropped(span.start, 0, span.size(), strip.height)))
}

fn numbers_down(strip: Bitmap) -> List<Bitmap> {
  boxes(strip.height, y => strip.row(y))
    .map(span => number_in(strip.cropped(0, span.start, strip.width, span.size())))
}

fn is_light_rule(line: Bitmap) -> Bool { line.grays.all(gray => 127 < gray < white) }

// The stretches from each rule across a strip to the next, with a line of each.
fn boxes(count: Int, line: fn(Int) -> Bitmap) -> List<Span> {
  var found = List<Span>(), last_rule: Int? = none
  for at in 0..count {
    seen = line(at)
    if is_light_rule(seen) {
      if last_rule is some(start) and at - start > 1 { found.push(Span { start, end: at + 1 }) }
      last_rule = at
    } else if last_rule is none and seen.grays.has(black) {
      panic("a number has no box")
    }
  }

  found
}

fn number_in(box: Bitmap) -> Bitmap {
  if not edges(box).all(is_light_rule) { panic("a box isn't closed") }
  clear_of_edges(box.cropped(1, 1, box.width - 2, box.height - 2))
}

fn clear_of_edges(part: Bitmap) -> Bitmap {
  if not edges(part).all(edge => edge.is_all(white)) { panic("some writing doesn't fit") }
  trimmed(part)
}

fn edges(part: Bitmap) -> List<Bitmap> {
  [part.row(0), part.row(part.height - 1), part.column(0), part.column(part.width - 1)]
}

fn trimmed(part: Bitmap) -> Bitmap {
  (across, down) = (inked_columns(part), inked_rows(part))
  part.cropped(across.start, down.start, across.size(), down.size())
}

data Span { start: Int, end: Int }

fn Span.size(self) -> Int { @end - @start }

fn inked_columns(part: Bitmap) -> Span { spans(part.width, part.width, x => part.column(x))[0] }

fn inked_rows(part: Bitmap) -> Span { spans(part.height, part.height, y => part.row(y))[0] }

// The stretches of lines that have ink, where it takes `gap` white lines to part two of them.
fn spans(count: Int, gap: Int, line: fn(Int) -> Bitmap) -> List<Span> {
  var found = List<Span>()
  for at in 0..count {
    if line(at).is_all(white) { continue }
    if found.last() is some(last) and at - last.end < gap {
      found[found.size - 1].end = at + 1
    } else {
      found.push(Span { start: at, end: at + 1 })
    }
  }

  found
}

// The patches of paper that ink surrounds, of which an 8 has two.
pub fn count_holes(number: Bitmap) -> Int {
  var is_paper = number.grays.map(gray => gray > 127), holes = 0
  for start in 0..is_paper.size {
    if not is_paper[start] { continue }
    var waiting: List<(Int, Int)> = [(start % number.width, start / number.width)]
    var is_closed = true
    while waiting.pop() is some((x, y)) {
      if not (0 <= x < number.width and 0 <= y < number.height) {
        is_closed = false
      } else if replace(edit is_paper[y * number.width + x], false) {
        waiting.extend([(x - 1, y), (x + 1, y), (x, y - 1), (x, y + 1)])
      }
    }

    if is_closed { holes += 1 }
  }

  holes
}
