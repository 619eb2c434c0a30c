import ./helpers { design_of }
import ./random_pictures { speckled, with_some_givens }

test "a picture comes back from its snapshot" (width: Side, height: Side, seed: u32) {
  picture = speckled(width, height, seed)
  for design in [Design(picture), with_some_givens(picture, seed)] {
    expect unpacked(packed(design)) == design
  }
}

// Snapshots are saved, so their layout mustn't change.
test "a row's first cell is its lowest bit" {
  expect packed(design_of("##......# ..#......")) == codec.base64([9, 2, 3, 1, 0, 0, 4, 0, 0, 0])
}

test "in a snapshot, the givens follow the cells" {
  expect packed(design_of("X# .o"))
    == codec.base64([2, 2, 3, 0, 0, 0, 0, 0, 0, 0, 1, 0, 0, 0, 2, 0, 0, 0])
}

test "a damaged snapshot is refused" {
  expect unpacked(each("", "not base64!")) is none
  expect unpacked(codec.base64([9, 2, 3, 1, 0, 0])) is none
  expect unpacked(codec.base64([26, 2, 3, 1, 0, 0, 4, 0, 0, 0])) is none
}
