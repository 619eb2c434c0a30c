// A painted picture, and the clues that describe it.
import ./clue { Clue, clue_of, runs }
import ./grid { Cell, Grid, Side }

part proofs/picture

// A cell is true if it's filled.
pub type Picture = Grid<Bool>

pub data Clues { rows: List<Clue>, columns: List<Clue> }

pub fn blank(width: Side, height: Side) -> Picture {
  Grid.filled_by(width, height, (_, _) => false)
}

pub fn flipped(picture: Picture, cell: Cell) -> Picture {
  require picture.has(cell)

  // Just that one cell changes.
  claim result.width == picture.width and result.height == picture.height
  claim every y in 0..result.height {
    every x in 0..result.width {
      (result.rows[y][x] != picture.rows[y][x]) == (x == cell.x and y == cell.y)
    }
  }

  var changed = copy picture
  changed.set(cell, not picture.at(cell))
  changed
}

// Reads rows such as "#..#", where "#" is a filled cell.
pub fn parse(rows: [Text]) -> Picture? {
  height = try Side.of(rows.size)
  width = try Side.of(rows[0].size)
  if not rows.all(row => row.size == width and row.bytes.all(letter => letter is '#' | '.')) {
    return none
  }

  Grid.filled_by(width, height, (x, y) => rows[y][x] == '#')
}

pub fn to_text(picture: Picture) -> List<Text> {
  claim parse(result) == picture

  prove every row in picture.rows { is_written(row, row_text(row)) } by { row_is_written(row) }
  picture.rows.map(row => row.map(is_filled => if is_filled { "#" } else { "." }).join(""))
}

pub spec fn describes_rows(clues: [Clue], picture: Picture) -> Bool {
  clues.size == picture.height
    and every y in 0..picture.height { clues[y] == runs(picture.rows[y]) }
}

// The picture is an answer to these clues.
pub spec fn Clues.describe(self, picture: Picture) -> Bool {
  describes_rows(@rows, picture) and describes_rows(@columns, picture.transposed())
}

pub fn Clues.of(picture: Picture) -> Clues {
  // The clues match the painted runs exactly.
  claim result.describe(picture)

  Clues {
    rows: picture.rows.map(row => clue_of(row)),
    columns: picture.transposed().rows.map(column => clue_of(column)),
  }
}

// The number of rows and columns that have the same clue in both.
pub fn Clues.count_shared(self, other: Clues) -> Int {
  count_alike(@rows, other.rows) + count_alike(@columns, other.columns)
}

fn count_alike(clues: [Clue], others: [Clue]) -> Int {
  var count = 0
  for at, clue in clues {
    if others.get(at) == clue { count += 1 }
  }

  count
}
