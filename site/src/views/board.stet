// The parts that every board is drawn from. They go inside an <svg>.
import ../rules/drawing { Label, column_labels, grid_lines, row_labels, squares }
import ../rules/grid { Cell }
import ../rules/picture { Clues }

pub view ClueNumbers(clues: Clues) {
  for y, clue in clues.rows key y {
    <g class="clue row-clue"><Numbers labels={row_labels(clue, y)}/></g>
  }
  for x, clue in clues.columns key x {
    <g class="clue column-clue"><Numbers labels={column_labels(clue, x)}/></g>
  }
}

view Numbers(labels: [Label]) {
  // The space keeps "1 1" from being read out as eleven.
  for at, label in labels key at { <text x={label.x} y={label.y}>"{label.number} "</text> }
}

// Every fifth line is heavier, which makes long runs easier to count.
pub view GridLines(clues: Clues) {
  <path class="fine-lines" d={grid_lines(clues, 1)}/>
  <path class="heavy-lines" d={grid_lines(clues, 5)}/>
}

pub view Ink(cells: [Cell]) { <path class="ink" d={squares(cells)}/> }

// Hatching shows over both ink and paper, and doesn't depend on seeing its color.
pub view Shading(cells: [Cell]) {
  <pattern
    id="hatching"
    width="5"
    height="5"
    patternUnits="userSpaceOnUse"
    patternTransform="rotate(45)"
  >
    <rect class="hatch-wash" width="5" height="5"/>
    <rect class="hatch-line" width="1.4" height="5"/>
  </pattern>
  <path class="shading" d={squares(cells)} fill="url(#hatching)"/>
}
