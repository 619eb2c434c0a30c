// Where each part of a board is drawn. The grid's top left corner is at (0, 0), so the clues have
// negative coordinates. Shapes are SVG paths.
import ./clue { Clue }
import ./grid { Cell }
import ./picture { Clues }

pub const cell_size = 20

// The room for one number of a column's clue, and the margin round the whole board.
const number_height = 13
const margin = 3

const frame_inset = 3

// No screen is this many cells across.
const farthest_cell = 10_000

pub data Frame { left: Int, top: Int, width: Int, height: Int }

// Has room for the longest clues that any picture of this size could have, so that the grid never
// moves under the pointer.
pub fn Frame.roomy(clues: Clues) -> Frame {
  beside = clues.columns.size.ceil_div(2) * number_width(1)
  above = clues.rows.size.ceil_div(2) * number_height
  Frame.with_room(clues, beside, above)
}

// Has just enough room for these clues.
pub fn Frame.snug(clues: Clues) -> Frame {
  beside = clues.rows.map(row_clue_width).max() else 0
  above = clues.columns.map(column_clue_height).max() else 0
  Frame.with_room(clues, beside, above)
}

fn Frame.with_room(clues: Clues, beside: Int, above: Int) -> Frame {
  (left, top) = (-beside - 2 * margin, -above - 2 * margin)
  width = clues.columns.size * cell_size + margin - left
  height = clues.rows.size * cell_size + margin - top
  Frame { left, top, width, height }
}

// The cell that's at these fractions of the frame's width and height. It may be off the grid.
pub fn Frame.cell_at(self, across: F64, down: F64) -> Cell {
  Cell {
    x: index_at(F64(@left) + across * F64(@width)),
    y: index_at(F64(@top) + down * F64(@height)),
  }
}

fn index_at(position: F64) -> Int {
  (position / F64(cell_size)).floor().to_int_clamped(-farthest_cell, farthest_cell)
}

// A row's strip of the board, with its clue.
pub fn row_band(frame: Frame, y: Int) -> Text {
  "M{frame.left} {y * cell_size} h{frame.width - margin}v{cell_size}H{frame.left}z"
}

pub fn column_band(frame: Frame, x: Int) -> Text {
  "M{x * cell_size} {frame.top} h{cell_size}v{frame.height - margin}h-{cell_size}z"
}

fn number_width(number: Int) -> Int {
  if number < 10 { 12 } else { 18 }
}

fn row_clue_width(clue: Clue) -> Int { written(clue).sum(number => number_width(number)) }

fn column_clue_height(clue: Clue) -> Int { written(clue).size * number_height }

// An empty line's clue is written as 0.
fn written(clue: Clue) -> Clue {
  if clue.is_empty() { [0] } else { clue }
}

// One number of a clue, and the point that it's centered on.
pub data Label { number: Int, x: Int, y: Int }

pub fn row_labels(clue: Clue, y: Int) -> List<Label> {
  var labels = List<Label>(), left = -row_clue_width(clue) - margin
  for number in written(clue) {
    labels.push(Label { number, x: left + number_width(number) / 2, y: middle(y) })
    left += number_width(number)
  }

  labels
}

pub fn column_labels(clue: Clue, x: Int) -> List<Label> {
  var labels = List<Label>(), top = -column_clue_height(clue) - margin
  for number in written(clue) {
    labels.push(Label { number, x: middle(x), y: top + number_height / 2 })
    top += number_height
  }

  labels
}

// A box round each number, in line with its row or column, so that "1 8" can't be read as "18".
pub fn clue_boxes(clues: Clues) -> Text {
  var path = ""
  for y, clue in clues.rows {
    for label in row_labels(clue, y) { path.add(box(label, number_width(label.number), cell_size)) }
  }

  for x, clue in clues.columns {
    for label in column_labels(clue, x) { path.add(box(label, cell_size, number_height)) }
  }

  path
}

fn box(label: Label, width: Int, height: Int) -> Text {
  "M{label.x - width / 2} {label.y - height / 2} h{width}v{height}h-{width}z"
}

pub fn middle(index: Int) -> Int { index * cell_size + cell_size / 2 }

pub fn squares(cells: [Cell]) -> Text { at_each(cells, "h{cell_size}v{cell_size}h-{cell_size}z") }

// Lines of no length, which round caps turn into dots.
pub fn dots(cells: [Cell]) -> Text { at_each(cells, "m{middle(0)} {middle(0)}h0") }

// These stand in for `dots` on a canvas, which draws no line that has no length.
pub fn discs(cells: [Cell], radius: Int) -> Text {
  (arc, across) = ("a{radius} {radius} 0 0 0", 2 * radius)
  at_each(cells, "m{middle(0) - radius} {middle(0)}{arc} {across} 0{arc} -{across} 0")
}

// Squares that stand just inside their cells' edges.
pub fn frames(cells: [Cell]) -> Text {
  side = cell_size - 2 * frame_inset
  at_each(cells, "m{frame_inset} {frame_inset}h{side}v{side}h-{side}z")
}

fn at_each(cells: [Cell], shape: Str) -> Text {
  cells.map(cell => "M{cell.x * cell_size} {cell.y * cell_size} {shape}").join("")
}

// The grid's border, and a line after every `spacing` cells.
pub fn grid_lines(clues: Clues, spacing: Int) -> Text {
  (right, bottom) = (clues.columns.size * cell_size, clues.rows.size * cell_size)
  gap = spacing * cell_size
  var path = "M0 0H{right}V{bottom}H0z"
  for x in gap..right by gap { path.add("M{x} 0V{bottom}") }
  for y in gap..bottom by gap { path.add("M0 {y}H{right}") }
  path
}
