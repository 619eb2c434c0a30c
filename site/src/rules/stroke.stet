// One drag of the pointer across a grid.
import ./grid { Cell, Grid }

// `grid` has all that's been painted so far. A mirrored stroke paints the left and right alike.
pub type Stroke<T> { pub readonly grid: Grid<T>, value: T, is_mirrored: Bool, last: Cell }

pub fn Stroke.new<T: Copy>(
  take grid: Grid<T>,
  start: Cell,
  take value: T,
  is_mirrored: Bool = false,
) -> Stroke<T> {
  var stroke = Stroke { grid, value, is_mirrored, last: start }
  stroke.paint(start)
  stroke
}

// A fast pointer skips cells, so this paints the whole line from where it last was.
pub fn Stroke.extend_to<T: Copy>(edit self, end: Cell) {
  (start, across, down) = (@last, end.x - @last.x, end.y - @last.y)
  steps = max(across.abs(), down.abs())
  for step in 1..=steps {
    @paint(Cell {
      x: start.x + rounded(across * step, steps),
      y: start.y + rounded(down * step, steps),
    })
  }

  @last = end
}

pub fn Stroke.skip_to<T>(edit self, end: Cell) { @last = end }

fn rounded(dividend: Int, divisor: Int) -> Int { (2 * dividend + divisor).floor_div(2 * divisor) }

// The pointer may leave the grid and come back.
fn Stroke.paint<T: Copy>(edit self, cell: Cell) {
  if not @grid.has(cell) { return }
  @grid.set(cell, @value)
  if @is_mirrored { @grid.set(@grid.opposite(cell), @value) }
}
