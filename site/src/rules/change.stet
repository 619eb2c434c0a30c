// What one dab of the pen changes: a cell, or with Mirror on, perhaps a pair.
import ./design { Design }
import ./grid { Cell }
import ./picture { Picture }

// In a pair, `cell` is the left one, so each pair can be written in just one way.
pub data Change { cell: Cell, partner: Cell? = none }

// An opposite that differs from the cell is already as the pen would leave it.
pub fn Change.at(picture: Picture, cell: Cell, is_mirrored: Bool) -> Change {
  require picture.has(cell)
  claim result.fits(picture)

  opposite = picture.opposite(cell)
  if not is_mirrored or opposite == cell or picture.at(opposite) != picture.at(cell) {
    return Change { cell }
  }

  if cell.x < opposite.x {
    Change { cell, partner: opposite }
  } else {
    Change { cell: opposite, partner: cell }
  }
}

// Its cells are in one row of the picture, left one first, and one verb does for both.
pub fn Change.fits(self, picture: Picture) -> Bool {
  if not picture.has(@cell) { return false }
  partner = @partner else return true
  picture.has(partner)
    and partner.y == @cell.y
    and partner.x > @cell.x
    and picture.at(partner) == picture.at(@cell)
}

pub fn Change.cells(self) -> List<Cell> {
  if @partner is some(partner) { [@cell, partner] } else { [@cell] }
}

pub fn Change.name(self) -> Text {
  partner = @partner else return @cell.name()
  "row {@cell.y + 1}, columns {@cell.x + 1} and {partner.x + 1}"
}

pub fn Change.applied_to(self, design: Design) -> Design {
  require @fits(design.picture)

  // Just its own cells change, and the same cells stay given.
  claim result.picture.is_sized_like(design.picture) and result.givens == design.givens
  claim every cell: Cell {
    if design.picture.has(cell) {
      (result.picture.at(cell) != design.picture.at(cell)) == @cells().has(cell)
    }
  }

  one_side = design.flipped(@cell)
  if @partner is some(partner) { one_side.flipped(partner) } else { one_side }
}

// A change is the same from each of its cells, so no two changes share a cell.
pub proof fn is_same_from_each_cell(picture: Picture, cell: Cell, is_mirrored: Bool) {
  require picture.has(cell)

  spec change = Change.at(picture, cell, is_mirrored)
  claim every other in change.cells() { Change.at(picture, other, is_mirrored) == change }
}

// The cell is filled or erased, its opposite is made to match if Mirror is on, and that's all.
pub proof fn paints_as_the_pen(design: Design, cell: Cell, is_mirrored: Bool) {
  require design.picture.has(cell)

  spec before = design.picture
  spec after = Change.at(before, cell, is_mirrored).applied_to(design).picture
  claim every other: Cell {
    if before.has(other) {
      is_under_pen = other.y == cell.y
        and (other.x == cell.x or (is_mirrored and other.x + cell.x == before.width - 1))
      after.at(other) == if is_under_pen { not before.at(cell) } else { before.at(other) }
    }
  }
}
