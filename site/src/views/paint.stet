// The screen where the picture is painted.
import ../rules/drawing { Frame }
import ../rules/puzzle { Puzzle }
import ../rules/samples
import ./board { ClueNumbers, GridLines, Ink, Shading }
import ./verdict { VerdictCard }

pub view PaintScreen() {
  live puzzle = Puzzle(samples.teacup)
  live frame = Frame.roomy(@puzzle.clues)

  <div class="screen">
    <section class="desk" aria-label="Picture">
      <div class="paper">
        <svg
          class="board"
          viewBox="{@frame.left} {@frame.top} {@frame.width} {@frame.height}"
          style.--shape={F64(@frame.width) / F64(@frame.height)}
          role="img"
          aria-label="The picture"
        >
          <ClueNumbers clues={@puzzle.clues}/>
          <Ink cells={@puzzle.picture.cells_with(true)}/>
          <Shading cells={@puzzle.undecided_cells()}/>
          <GridLines clues={@puzzle.clues}/>
        </svg>
      </div>
    </section>
    <aside><VerdictCard puzzle={@puzzle}/></aside>
  </div>
}
