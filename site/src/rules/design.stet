// A picture and its givens, which are the cells that are printed for the reader.
import ./edits { resized, shifted }
import ./grid { Cell, Grid, Side }
import ./line { Mark }
import ./picture { Picture, blank, flipped, parse, to_text }
import ./solver { Marks, admits }

// A cell is true if it's given. What a given shows is always read from the picture, so the two
// can't disagree.
pub type Mask = Grid<Bool>

// Most pictures have no givens, and then have no mask to copy, compare or save.
pub type Design { pub readonly picture: Picture, pub readonly givens: Mask? }
  claim if @givens is some(mask) {
    mask.is_sized_like(@picture) and mask != blank(mask.width, mask.height)
  }

pub fn Design.new(take picture: Picture) -> Design { Design { picture, givens: none } }

pub fn Design.of(take picture: Picture, take mask: Mask) -> Design {
  require mask.is_sized_like(picture)
  claim result.picture == picture and result.mask() == mask

  if mask == blank(mask.width, mask.height) { return Design(picture) }
  Design { picture, givens: mask }
}

pub fn Design.mask(self) -> Mask { @givens else blank(@picture.width, @picture.height) }

pub fn Design.is_given(self, cell: Cell) -> Bool {
  claim result == @mask().holds(cell, true)

  @givens is some(mask) and mask.has(cell) and mask.at(cell)
}

pub fn Design.count_givens(self) -> Int { @givens?.count(true) else 0 }

// The same cells stay given.
pub fn Design.with_picture(self, take picture: Picture) -> Design {
  require picture.is_sized_like(@picture)
  claim result.picture == picture and result.givens == @givens

  Design { picture, givens: @givens }
}

pub fn Design.with_given(self, cell: Cell, is_given: Bool) -> Design {
  require @picture.has(cell)
  claim result.picture == @picture
  claim every other: Cell {
    result.is_given(other) == if other == cell { is_given } else { @is_given(other) }
  }

  var mask = @mask()
  mask.set(cell, is_given)
  Design.of(copy @picture, mask)
}

pub fn Design.flipped(self, cell: Cell) -> Design {
  require @picture.has(cell)
  claim result.picture == flipped(@picture, cell) and result.givens == @givens

  @with_picture(flipped(@picture, cell))
}

pub fn Design.shifted(self, across: Int, down: Int) -> Design {
  Design.of(shifted(@picture, across, down), shifted(@mask(), across, down))
}

pub fn Design.resized(self, width: Side, height: Side) -> Design {
  Design.of(resized(@picture, width, height), resized(@mask(), width, height))
}

// The grid as a reader is handed it.
pub fn Design.printed(self) -> Marks {
  // Every given agrees with the answer, and no other cell is shown.
  claim admits(result, @picture)
  claim every y in 0..result.height {
    every x in 0..result.width {
      (result.rows[y][x] != :undecided) == @is_given(Cell { x, y })
    }
  }

  Grid.filled_by(@picture.width, @picture.height, (x, y) => {
    if not @is_given(Cell { x, y }) { return Mark.undecided }
    if @picture.rows[y][x] { Mark.filled } else { Mark.blank }
  })
}

// The givens are written as a picture is, with "#" for each.
pub fn Design.givens_text(self) -> List<Text>? {
  claim Design.parse(to_text(@picture), result) == self

  to_text(try @givens)
}

pub fn Design.parse(rows: [Text], givens: List<Text>?) -> Design? {
  picture = try parse(rows)
  mask = try parse(givens else return Design(picture))
  if mask.is_sized_like(picture) { Design.of(picture, mask) } else { none }
}
