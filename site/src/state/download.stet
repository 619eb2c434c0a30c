// Saves the puzzle or its answer as a PNG, to place in a newsletter's own layout.
import browser

import ../rules/drawing {
  Frame, Label, clue_boxes, column_labels, discs, grid_lines, row_labels, squares,
}
import ../rules/grid { Cell }
import ../rules/picture { Clues }
import ../rules/puzzle { Puzzle }

// A cell is then 80 pixels wide, which is about 7 mm at 300 dots to the inch.
const scale = 4

// "Draft" has a band of its own along the top, since the corner between the clues can be tiny.
const draft_band = 24

const dot_radius = 3

pub type Figure = puzzle | answer

pub fn save_picture(puzzle: Puzzle, figure: Figure) {
  // Both figures are drawn from the picture's own clues. The answer has just the filled cells, and
  // the puzzle just the givens.
  claim before drawn(clues, _, _, _) { clues.describe(puzzle.design.picture) }
  claim before drawn(_, inked, _, _) {
    every cell: Cell {
      inked.has(cell)
        == (puzzle.design.picture.holds(cell, true)
          and (figure == :answer or puzzle.design.is_given(cell)))
    }
  }

  claim before drawn(_, _, dotted, _) {
    every cell: Cell {
      dotted.has(cell)
        == (puzzle.design.picture.holds(cell, false)
          and figure == :puzzle
          and puzzle.design.is_given(cell))
    }
  }

  // Both are marked as drafts just when the puzzle isn't ready.
  claim before drawn(_, _, _, is_marked) { is_marked == (puzzle.verdict() is not :ready(_)) }

  is_draft = puzzle.verdict() is not :ready(_)
  printed = puzzle.design.printed()
  ink = if figure == :answer {
    puzzle.design.picture.cells_with(true)
  } else {
    printed.cells_with(:filled)
  }

  blanks = if figure == :puzzle { printed.cells_with(:blank) } else { [] }
  blob = await drawn(puzzle.clues, ink, blanks, is_draft).convert_to_blob(type: "image/png")
  bytes = (await blob.array_buffer()).list()
  suffix = if is_draft { "-draft" } else { "" }
  Files.download(Files.from_bytes("nonogram-{figure.name}{suffix}.png", "image/png", bytes))
}

// It isn't given the picture, so it can't give the answer away.
fn drawn(clues: Clues, ink: [Cell], blanks: [Cell], is_draft: Bool) -> OffscreenCanvas {
  frame = Frame.snug(clues)
  band = if is_draft { draft_band } else { 0 }
  canvas = OffscreenCanvas(frame.width * scale, (band + frame.height) * scale)
  pen = canvas.get_context("2d") else panic("a new canvas has a 2D context")
  pen.fill_style = "white"
  pen.fill_rect(0, 0, canvas.width, canvas.height)
  pen.scale(scale, scale)
  pen.fill_style = "black"
  pen.text_align = :center
  pen.text_baseline = :middle
  if is_draft {
    pen.font = "700 16px sans-serif"
    pen.fill_text("Draft", frame.width / 2, band / 2)
  }

  pen.translate(-frame.left, band - frame.top)
  pen.fill(Path2D(squares(ink)))
  pen.fill(Path2D(discs(blanks, dot_radius)))
  rule(pen, clue_boxes(clues), "#999", 0.5)
  write_clues(pen, clues)
  rule(pen, grid_lines(clues, 1), "#777", 0.5)
  rule(pen, grid_lines(clues, 5), "#333", 1.0)
  canvas
}

fn write_clues(pen: OffscreenCanvasRenderingContext2D, clues: Clues) {
  pen.font = "600 11.5px sans-serif"
  pen.letter_spacing = "-0.45px"
  for y, clue in clues.rows { write(pen, row_labels(clue, y)) }
  for x, clue in clues.columns { write(pen, column_labels(clue, x)) }
}

fn write(pen: OffscreenCanvasRenderingContext2D, labels: [Label]) {
  for label in labels { pen.fill_text("{label.number}", label.x, label.y) }
}

fn rule(pen: OffscreenCanvasRenderingContext2D, path: Str, color: Str, width: F64) {
  pen.stroke_style = color
  pen.line_width = width
  pen.stroke(Path2D(path))
}
