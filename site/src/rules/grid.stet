// A rectangle of cells. A picture is a grid of Bools, and the solver works on a grid of marks.

// Clues for more than 25 cells are too small to read in a newsletter.
pub const longest_side = 25
pub const shortest_side = 2

pub type Side = Int where shortest_side <= it <= longest_side

// Both count from 0, at the top left.
pub data Cell { x: Int, y: Int }

pub fn Cell.moved(self, across: Int, down: Int) -> Cell { Cell { x: @x + across, y: @y + down } }

pub fn Cell.neighbors(self) -> [Cell; 4] {
  [@moved(-1, 0), @moved(1, 0), @moved(0, -1), @moved(0, 1)]
}

pub fn Cell.name(self) -> Text { "row {@y + 1}, column {@x + 1}" }

pub type Grid<T> {
  pub readonly width: Side,
  pub readonly height: Side,
  pub readonly rows: List<List<T>>,
}
  claim @rows.size == @height
  claim every y in 0..@rows.size { @rows[y].size == @width }

pub fn Grid.filled_by<T: Owned + Copy + Equal>(
  width: Side,
  height: Side,
  value_at: pure fn(Int, Int) -> T,
) -> Grid<T> {
  claim result.width == width and result.height == height
  claim every y in 0..height {
    every x in 0..width { identical(result.rows[y][x], value_at(x, y)) }
  }

  rows = List.filled_by(height, y => List.filled_by(width, x => value_at(x, y)))
  Grid { width, height, rows }
}

pub fn Grid.has(self, cell: Cell) -> Bool {
  claim result == (@rows.get(cell.y)?.get(cell.x) is not none)

  0 <= cell.x < @width and 0 <= cell.y < @height
}

pub fn Grid.is_sized_like(self, other: Grid<T>) -> Bool {
  @width == other.width and @height == other.height
}

pub fn Grid.nearest(self, cell: Cell) -> Cell {
  claim @has(result)

  Cell { x: cell.x.clamp(0, @width - 1), y: cell.y.clamp(0, @height - 1) }
}

// The cell's reflection, from left to right.
pub fn Grid.opposite(self, cell: Cell) -> Cell { Cell { ..cell, x: @width - 1 - cell.x } }

pub fn Grid.at<T: Copy>(self, cell: Cell) -> T { @rows[cell.y][cell.x] }

pub fn Grid.set(edit self, cell: Cell, take value: T) { @rows[cell.y][cell.x] = value }

// Its rows are this grid's columns.
pub fn Grid.transposed<T: Owned + Copy + Equal>(self) -> Grid<T> {
  claim result.width == @height and result.height == @width
  claim every y in 0..@height {
    every x in 0..@width { identical(result.rows[x][y], @rows[y][x]) }
  }

  Grid.filled_by(@height, @width, (x, y) => @rows[x][y])
}

// A grid of the same size, which has these rows.
pub fn Grid.with_rows(self, take rows: List<List<T>>) -> Grid<T> {
  proved require rows.size == @height and every y in 0..@height { rows[y].size == @width }

  Grid { width: @width, height: @height, rows }
}

pub fn Grid.count<T: Equal>(self, value: T) -> Int {
  @rows.sum(row => row.count(other => other == value))
}

pub spec fn Grid.holds<T: Equal>(self, cell: Cell, value: T) -> Bool {
  @has(cell) and @rows[cell.y][cell.x] == value
}

// The cells that have this value, in reading order.
pub fn Grid.cells_with<T: Equal>(self, value: T) -> List<Cell> {
  claim every cell: Cell { result.has(cell) == @holds(cell, value) }
  claim result.size == @count(value)

  var cells = List<Cell>()
  for y, row in @rows {
    spec above = @rows[..y].sum(done => done.count(other => other == value))

    invariant cells.size == above

    for x, other in row {
      invariant cells.size == above + row[..x].count(done => done == value)
      invariant every cell: Cell {
        cells.has(cell) == (@holds(cell, value) and (cell.y, cell.x) < (y, x))
      }

      if other == value { cells.push(Cell { x, y }) }
    }
  }

  cells
}
