import ./helpers { design_of }

// Presses on the top left cell with one tool, and moves to the end of that row with another.
fn dragged(text: Str, first: Tool, second: Tool) -> Design {
  design = design_of(text)
  var stroke =
    ToolStroke(design, first, Cell { x: 0, y: 0 }, always_erases: false, is_mirrored: false)
  stroke.move_to(Cell { x: design.picture.width - 1, y: 0 }, second)
  stroke.applied_to(design)
}

expect dragged(".#o .#.", :pen, :pen) == design_of("##X .#.")
expect dragged("X#o .#.", :pen, :pen) == design_of("o.o .#.")
expect dragged(".#o .#.", :bucket, :bucket) == design_of("##o ##.")
expect dragged(".#. .#.", :give, :give) == design_of("oXo .#.")
expect dragged("oX. .Xo", :give, :give) == design_of(".#. .Xo")

test "a stroke keeps to the layer that it began on, whichever tool moves it" {
  expect dragged("... .#o", :pen, :give) == design_of("### .#o")
  expect dragged("... .#o", :give, :pen) == design_of("ooo .#o")
}
