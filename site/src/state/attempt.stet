// The setter's own try at her puzzle. It lasts until the picture changes.
import extra/undo { History }

import ../rules/grid { Cell, Grid }
import ../rules/line { Mark }
import ../rules/picture { Clues, Picture }
import ../rules/solver { Marks, nothing_known }
import ../rules/stroke { Stroke }
import ./studio

var kept = unmarked()
var history = History<Marks>.new(max_steps: 200)
var stroke: Stroke<Mark>? = none

pub live marks = @stroke?.grid else @kept
pub live can_undo = @history.can_undo()

// The picture that she has so far, and the clues that it would have.
pub live filled = filled_cells(@marks)
pub live clues = Clues.of(@filled)

task follow_picture {
  restart on studio.current.design.picture

  (@kept, @stroke) = (unmarked(), none)
  @history.clear()
}

fn unmarked() -> Marks {
  nothing_known(studio.current.design.picture.width, studio.current.design.picture.height)
}

fn filled_cells(known: Marks) -> Picture {
  Grid.filled_by(known.width, known.height, (x, y) => known.rows[y][x] == :filled)
}

// A stroke that begins on its own kind of mark rubs out.
pub fn begin_stroke(cell: Cell, mark: Mark) {
  end_stroke()
  @stroke = Stroke(@kept, cell, if @kept.at(cell) == mark { Mark.undecided } else { mark })
}

pub fn extend_stroke(cell: Cell) {
  if edit @stroke is some(stroke) { stroke.extend_to(cell) }
}

pub fn end_stroke() {
  if @stroke.take() is some(ended) { @history.change(edit @kept, it => it = ended.grid) }
}

pub fn abandon_stroke() { @stroke = none }

pub fn step_back() {
  end_stroke()
  @history.undo(edit @kept)
}

pub fn start_over() {
  end_stroke()
  empty = unmarked()
  @history.change(edit @kept, it => it = empty)
}
