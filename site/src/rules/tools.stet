// What each of Paint's tools does as it's dragged.
import ./design { Design }
import ./edits { flooded }
import ./grid { Cell }
import ./picture { Picture }
import ./stroke { Stroke }

// The two parts of a design that can be drawn on.
pub type Layer = picture | givens

pub table Tool | layer: Layer {
  pen          | :picture
  bucket       | :picture
  give         | :givens
}

// A stroke on Paint, which keeps to the layer that it began on.
pub type ToolStroke { pub readonly layer: Layer, stroke: Stroke<Bool> }

// A stroke that begins on a filled cell erases, and with Give, one that begins on a given takes
// givens back.
pub fn ToolStroke.new(
  design: Design,
  tool: Tool,
  start: Cell,
  always_erases: Bool,
  is_mirrored: Bool,
) -> ToolStroke {
  before = match tool.layer {
    :picture => design.picture
    :givens => design.mask()
  }

  is_filling = not always_erases and not before.at(start)
  grid = if tool == :bucket { poured(before, start, is_filling, is_mirrored) } else { before }
  ToolStroke {
    layer: tool.layer,
    stroke: Stroke(grid, start, is_filling, is_mirrored: is_mirrored),
  }
}

fn poured(picture: Picture, cell: Cell, is_filling: Bool, is_mirrored: Bool) -> Picture {
  one_side = flooded(picture, cell, is_filling)
  if is_mirrored { flooded(one_side, one_side.opposite(cell), is_filling) } else { one_side }
}

// The bucket only fills where it's pressed, but the pen may take over from wherever it's got to.
pub fn ToolStroke.move_to(edit self, cell: Cell, tool: Tool) {
  if tool == :bucket { @stroke.skip_to(cell) } else { @stroke.extend_to(cell) }
}

pub fn ToolStroke.applied_to(self, design: Design) -> Design {
  match @layer {
    :picture => design.with_picture(@stroke.grid)
    :givens => Design.of(design.picture, @stroke.grid)
  }
}
