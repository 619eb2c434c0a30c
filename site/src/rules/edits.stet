// Changes to a whole picture, or to a whole area of one.
import ./grid { Cell, Grid, Side }
import ./picture { Picture }

pub fn inverted(picture: Picture) -> Picture {
  Grid.filled_by(picture.width, picture.height, (x, y) => not picture.rows[y][x])
}

// What goes off one edge comes back at the other, so nothing is lost.
pub fn shifted(picture: Picture, across: Int, down: Int) -> Picture {
  (width, height) = (picture.width, picture.height)
  Grid.filled_by(
    width,
    height,
    (x, y) => picture.rows[(y - down).floor_mod(height)][(x - across).floor_mod(width)],
  )
}

// Adds or crops evenly round the middle.
pub fn resized(picture: Picture, width: Side, height: Side) -> Picture {
  corner = Cell { x: picture.width / 2 - width / 2, y: picture.height / 2 - height / 2 }
  Grid.filled_by(width, height, (x, y) => {
    source = corner.moved(x, y)
    picture.has(source) and picture.at(source)
  })
}

// Paints or erases the whole area that `start` is in. Cells that only touch at a corner aren't
// joined.
pub fn flooded(take picture: Picture, start: Cell, is_filled: Bool) -> Picture {
  var waiting: List<Cell> = [start]
  while waiting.pop() is some(cell) {
    if picture.has(cell) and picture.at(cell) != is_filled {
      picture.set(cell, is_filled)
      waiting.extend(cell.neighbors())
    }
  }

  picture
}
