import ./helpers { picture_of }
import ./picture { Picture, blank }

fn dragged(points: [(Int, Int)], is_mirrored: Bool = false) -> Picture {
  cells = points.map(((x, y)) => Cell { x, y })
  var stroke = Stroke(blank(5, 3), cells[0], true, is_mirrored: is_mirrored)
  for cell in cells { stroke.extend_to(cell) }
  stroke.grid
}

expect dragged([(1, 2)]) == picture_of("..... ..... .#...")
expect dragged([(4, 0), (1, 0), (1, 2)]) == picture_of(".#### .#... .#...")
expect dragged([(0, 0), (3, 1)]) == picture_of("##... ..##. .....")
expect dragged([(3, 0), (9, 0), (9, 2), (4, 2)]) == picture_of("...## ..... ....#")
expect dragged([(0, 0), (2, 2)], is_mirrored: true) == picture_of("#...# .#.#. ..#..")
