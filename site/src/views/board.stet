// The parts that every board is drawn from.
import ../rules/drawing {
  Frame, Label, cell_size, clue_boxes, column_band, column_labels, dots, frames, grid_lines,
  row_band, row_labels, squares,
}
import ../rules/grid { Cell }
import ../rules/picture { Clues, Picture }
import ../rules/solver { Marks }

pub view Board(frame: Frame, children: view(), ...svg) {
  <svg
    class="board"
    viewBox="{frame.left} {frame.top} {frame.width} {frame.height}"
    style.--units={frame.height}
    style.--shape={F64(frame.width) / F64(frame.height)}
    ...
  >
    children()
  </svg>
}

// Every other clue is tinted, to lead the eye to its line.
pub view Bands(frame: Frame, clues: Clues) {
  for y in 0..clues.rows.size by 2 { <path class="band" d={row_band(frame, y)}/> }
  for x in 0..clues.columns.size by 2 { <path class="band" d={column_band(frame, x)}/> }
  <rect class="bare" width={clues.columns.size * cell_size} height={clues.rows.size * cell_size}/>
}

pub view ClueBoxes(clues: Clues) { <path class="clue-boxes" d={clue_boxes(clues)}/> }

// A clue fades if `met` has the same one.
pub view ClueNumbers(clues: Clues, met: Clues? = none) {
  for y, clue in clues.rows key y {
    <g class="clue row-clue" class.met={met?.rows.get(y) == clue}>
      <Numbers labels={row_labels(clue, y)}/>
    </g>
  }
  for x, clue in clues.columns key x {
    <g class="clue column-clue" class.met={met?.columns.get(x) == clue}>
      <Numbers labels={column_labels(clue, x)}/>
    </g>
  }
}

view Numbers(labels: [Label]) {
  // The space keeps "1 1" from being read out as eleven.
  for at, label in labels key at { <text x={label.x} y={label.y}>"{label.number} "</text> }
}

// Every fifth line is heavier, which makes long runs easier to count.
pub view GridLines(clues: Clues) {
  <path class="fine-lines" d={grid_lines(clues, 1)}/>
  <path class="heavy-lines" d={grid_lines(clues, 5)}/>
}

pub view Ink(cells: [Cell]) { <path class="ink" d={squares(cells)}/> }

// A dot marks a cell that's known to be blank.
pub view MarkedCells(marks: Marks) {
  <Ink cells={marks.cells_with(:filled)}/>
  <path class="dots" d={dots(marks.cells_with(:blank))}/>
}

// A frame tells a given from any other mark, even to someone who can't see its color.
pub view GivenCells(printed: Marks) {
  (filled, blank) = (printed.cells_with(:filled), printed.cells_with(:blank))

  <path class="given-ink" d={squares(filled)}/>
  <path class="given-dots" d={dots(blank)}/>
  <path class="given-frames on-ink" d={frames(filled)}/>
  <path class="given-frames" d={frames(blank)}/>
}

// Hatching shows over both ink and paper, and doesn't depend on seeing its color.
pub view Shading(cells: [Cell]) {
  <pattern
    id="hatching"
    width="5"
    height="5"
    patternUnits="userSpaceOnUse"
    patternTransform="rotate(45)"
  >
    <rect class="hatch-wash" width="5" height="5"/>
    <rect class="hatch-line" width="1.4" height="5"/>
  </pattern>
  <path class="shading" d={squares(cells)} fill="url(#hatching)"/>
}

// Just the picture, with no grid or clues.
pub view Thumbnail(picture: Picture, ...svg) {
  <svg viewBox="0 0 {picture.width * cell_size} {picture.height * cell_size}" ...>
    <Ink cells={picture.cells_with(true)}/>
  </svg>
}
