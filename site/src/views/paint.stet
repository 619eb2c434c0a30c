// The screen where the picture is painted.
import icons { Icon }

import ../rules/drawing { Frame, squares }
import ../state/adviser
import ../state/studio
import ./board { ClueNumbers, GivenCells, GridLines, Ink, Shading, Thumbnail }
import ./givens { GivensCard }
import ./suggestions { Pins, SuggestionsCard }
import ./surface { Surface }
import ./toolbar { Toolbar }
import ./verdict { VerdictCard }

pub view PaintScreen(on.print, on.try_it) {
  <div class="screen">
    <section class="desk">
      <Toolbar/>
      <Surface
        label="Your picture"
        frame={Frame.roomy(studio.current.clues)}
        clues={studio.current.clues}
        design={studio.current.design}
        on.press={studio.begin_stroke(value.cell, value.is_secondary)}
        on.move={studio.extend_stroke(value)}
        on.release={studio.end_stroke()}
        on.abandon={studio.abandon_stroke()}
      >
        <ClueNumbers clues={studio.current.clues}/>
        <Ink cells={studio.current.design.picture.cells_with(true)}/>
        if not studio.is_plain_view {
          <Shading cells={adviser.shaded}/>
          <GivenCells printed={studio.current.design.printed()}/>
        }
        <path class="would-settle" d={squares(adviser.would_settle)}/>
        <GridLines clues={studio.current.clues}/>
        if not studio.is_plain_view { <Pins/> }
      </Surface>
      <footer>
        match studio.tool {
          :pen => "Drag to paint. Start on a filled cell to erase."
          :bucket => "Press a blank area to fill it, or a filled one to erase it."
          :give => "Drag to give cells to the reader. Start on a given to take givens back."
        }
        <span class="wide-only">" Or use the arrow keys and Space."</span>
      </footer>
    </section>
    <aside class="steady">
      <VerdictCard puzzle={studio.current} is_plain={studio.is_plain_view}/>
      <GivensCard/>
      match studio.current.verdict() {
        :unpainted => <TipsCard/>
        :stuck(_) => <SuggestionsCard/>
        :ready(_) => <FinishCard on.print={on.print()} on.try_it={on.try_it()}/>
      }
    </aside>
  </div>
}

view TipsCard() {
  <section>
    <h2>"What makes a good puzzle"</h2>
    <p>
      "Bold shapes with long runs give a reader somewhere to start. Lone dots and thin diagonals are the hardest to pin down."
    </p>
    <p>"For ideas, there are samples under Pictures."</p>
  </section>
}

view FinishCard(on.print, on.try_it) {
  <section>
    <h2>"What readers will find"</h2>
    <Thumbnail picture={studio.current.design.picture} class="thumbnail" aria-hidden="true"/>
    <button class="primary" on.click={on.print()}>
      <Icon name={icons.printer}/>"Set up the printout"
    </button>
    <button on.click={on.try_it()}>"Solve it yourself first"</button>
  </section>
}
