// The screen where the picture is painted.
import ../rules/drawing { Frame, squares }
import ../state/adviser
import ../state/studio
import ./board { ClueNumbers, GridLines, Ink, Shading }
import ./suggestions { Pins, SuggestionsCard }
import ./surface { Surface }
import ./toolbar { Toolbar }
import ./verdict { VerdictCard }

pub view PaintScreen() {
  <div class="screen">
    <section class="desk">
      <Toolbar/>
      <Surface
        label="Your picture"
        frame={Frame.roomy(studio.current.clues)}
        clues={studio.current.clues}
        inked={studio.current.picture}
        on.press={studio.begin_stroke(value.cell, value.is_secondary)}
        on.move={studio.extend_stroke(value)}
        on.release={studio.end_stroke()}
      >
        <ClueNumbers clues={studio.current.clues}/>
        <Ink cells={studio.current.picture.cells_with(true)}/>
        <Shading cells={adviser.shaded}/>
        <path class="would-settle" d={squares(adviser.would_settle)}/>
        <GridLines clues={studio.current.clues}/>
        <Pins/>
      </Surface>
      <footer>
        match studio.tool {
          :pen => "Drag to paint. Start on a filled cell to erase."
          :bucket => "Press a blank area to fill it, or a filled one to erase it."
        }
        <span class="wide-only">" Or use the arrow keys and Space."</span>
      </footer>
    </section>
    <aside>
      <VerdictCard puzzle={studio.current}/>
      if studio.current.undecided() > 0 { <SuggestionsCard/> }
    </aside>
  </div>
}
