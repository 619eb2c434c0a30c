import ./helpers { picture_of }
import ./model { speckled }

test "a picture comes back from its snapshot" (width: Side, height: Side, seed: u32) {
  picture = speckled(width, height, seed)
  expect unpacked(packed(picture)) == picture
}

// Snapshots are saved, so their layout mustn't change.
test "a row's first cell is its lowest bit" {
  expect packed(picture_of("##......# ..#......")) == codec.base64([9, 2, 3, 1, 0, 0, 4, 0, 0, 0])
}

test "a damaged snapshot is refused" {
  expect unpacked(each("", "not base64!")) is none
  expect unpacked(codec.base64([9, 2, 3, 1, 0, 0])) is none
  expect unpacked(codec.base64([26, 2, 3, 1, 0, 0, 4, 0, 0, 0])) is none
}
