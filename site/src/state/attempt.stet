// The setter's own try at her puzzle. It lasts until the picture or its givens change.
import extra/undo { History }

import ../rules/grid { Cell, Grid }
import ../rules/line { Mark }
import ../rules/picture { Clues, Picture }
import ../rules/solver { Marks, nothing_known }
import ../rules/stroke { Stroke }
import ./studio

// Just her own marks. It never has one on a given.
var kept = unmarked()
var history = History<Marks>.new(max_steps: 200)
var stroke: Stroke<Mark>? = none

pub live marks = off_givens(@stroke?.grid else @kept)
pub live can_undo = @history.can_undo()

// The picture that she has so far, with the givens, and the clues that it would have.
pub live filled = filled_cells(@marks)
pub live clues = Clues.of(@filled)

task follow_picture {
  restart on studio.current.design

  (@kept, @stroke) = (unmarked(), none)
  @history.clear()
}

fn unmarked() -> Marks {
  nothing_known(studio.current.design.picture.width, studio.current.design.picture.height)
}

// A stroke passes over a given without marking it.
fn off_givens(drawn: Marks) -> Marks {
  design = studio.current.design
  Grid.filled_by(drawn.width, drawn.height, (x, y) => {
    if design.is_given(Cell { x, y }) { Mark.undecided } else { drawn.rows[y][x] }
  })
}

fn filled_cells(own: Marks) -> Picture {
  design = studio.current.design
  Grid.filled_by(own.width, own.height, (x, y) => {
    if design.is_given(Cell { x, y }) {
      design.picture.rows[y][x]
    } else {
      own.rows[y][x] == :filled
    }
  })
}

// A stroke that begins on its own kind of mark rubs out.
pub fn begin_stroke(cell: Cell, mark: Mark) {
  end_stroke()
  @stroke = Stroke(@kept, cell, if @kept.at(cell) == mark { Mark.undecided } else { mark })
}

pub fn extend_stroke(cell: Cell) {
  if edit @stroke is some(stroke) { stroke.extend_to(cell) }
}

pub fn end_stroke() {
  ended = @stroke.take() else return
  own = off_givens(ended.grid)
  @history.change(edit @kept, it => it = own)
}

pub fn abandon_stroke() { @stroke = none }

pub fn step_back() {
  end_stroke()
  @history.undo(edit @kept)
}

pub fn start_over() {
  end_stroke()
  empty = unmarked()
  @history.change(edit @kept, it => it = empty)
}
