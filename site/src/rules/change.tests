import ./helpers { design_of }
import ./random_pictures { ShortSide, speckled, with_some_givens }
import ./stroke { Stroke }

// The change's name, and the design that it leaves.
fn mirrored_dab(text: Str, x: Int, y: Int) -> (Text, Design) {
  design = design_of(text)
  change = Change.at(design.picture, Cell { x, y }, true)
  (change.name(), change.applied_to(design))
}

test "a pair is named left one first, from either side" {
  expect mirrored_dab("..... .###.", each(0, 4), 0)
    == ("row 1, columns 1 and 5", design_of("#...# .###."))
  expect mirrored_dab(".... oX#.", each(1, 2), 1)
    == ("row 2, columns 2 and 3", design_of(".... oo.."))
}

test "a cell has no partner in the middle column, or if its opposite needs no painting" {
  expect mirrored_dab("... ...", 1, 0) == ("row 1, column 2", design_of(".#. ..."))
  expect mirrored_dab("#.. ...", 2, 0) == ("row 1, column 3", design_of("#.# ..."))
  expect mirrored_dab("#.. ...", 0, 0) == ("row 1, column 1", design_of("... ..."))
}

test "a change paints just as the pen does" (
  width: ShortSide,
  height: ShortSide,
  seed: u32,
  is_mirrored: Bool,
) {
  picture = speckled(width, height, seed)
  design = with_some_givens(picture, seed, percent: 30)
  for cell in picture.cells_with(true) + picture.cells_with(false) {
    dab = Stroke(picture, cell, not picture.at(cell), is_mirrored: is_mirrored)
    expect Change.at(picture, cell, is_mirrored).applied_to(design) == design.with_picture(dab.grid)
  }
}
