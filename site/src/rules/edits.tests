import ./helpers { picture_of }
import ./random_pictures { speckled }

expect inverted(picture_of("#.. .##")) == picture_of(".## #..")
expect shifted(picture_of("#.# .#. ..."), 1, 0) == picture_of("##. ..# ...")
expect shifted(picture_of("#.# .#. ..."), 0, -1) == picture_of(".#. ... #.#")
expect resized(picture_of("#. ##"), 4, 3) == picture_of(".#.. .##. ....")
expect resized(picture_of("#.## .#.#"), 2, 2) == picture_of(".# #.")

test "a flood stops at a diagonal wall" {
  walled = picture_of("..#. .#.. ##..")
  expect flooded(walled, Cell { x: 0, y: 0 }, true) == picture_of("###. ##.. ##..")
  expect flooded(walled, Cell { x: 1, y: 1 }, false) == picture_of("..#. .... ....")
}

test "growing a picture and shrinking it again loses nothing" (
  width: Side,
  height: Side,
  seed: u32,
) {
  picture = speckled(width, height, seed)
  expect resized(resized(picture, 25, 25), width, height) == picture
}
