// The screen where the setter solves her own puzzle, as a reader would.
import icons { Icon }

import ../rules/drawing { Frame }
import ../rules/line { Mark }
import ../state/attempt
import ../state/studio
import ./board { ClueBoxes, ClueNumbers, GivenCells, GridLines, Ink, MarkedCells }
import ./sheets { how_to_solve }
import ./surface { Surface }

live is_solved = attempt.clues == studio.current.clues

pub view TryScreen() {
  var mark = Mark.filled

  <div class="screen">
    <section class="desk" class.solved={@is_solved}>
      <div class="toolbar">
        <button class="ghost" aria-pressed={@mark == :filled} on.click={@mark = :filled}>
          <Icon name={icons.pencil}/>"Fill"
        </button>
        <button class="ghost" aria-pressed={@mark == :blank} on.click={@mark = :blank}>
          <Icon name={icons.square_dot}/>"Dot"
        </button>
        <button class="ghost end" disabled={not attempt.can_undo} on.click={attempt.step_back()}>
          "Undo"
        </button>
        <button class="ghost" on.click={attempt.start_over()}>"Start over"</button>
      </div>
      <Surface
        label="Your attempt"
        frame={Frame.snug(studio.current.clues)}
        clues={studio.current.clues}
        design={studio.current.design.with_picture(attempt.filled)}
        on.press={attempt.begin_stroke(value.cell, if value.is_secondary { :blank } else { @mark })}
        on.move={attempt.extend_stroke(value)}
        on.release={attempt.end_stroke()}
        on.abandon={attempt.abandon_stroke()}
      >
        <ClueBoxes clues={studio.current.clues}/>
        <ClueNumbers clues={studio.current.clues} met={attempt.clues}/>
        if @is_solved {
          <Ink cells={attempt.filled.cells_with(true)}/>
        } else {
          <MarkedCells marks={attempt.marks}/>
        }
        <GivenCells printed={studio.current.design.printed()}/>
        <GridLines clues={studio.current.clues}/>
      </Surface>
      <footer>
        "Dot the cells that you know are blank."
        <span class="wide-only">" A right-click does that too."</span>
      </footer>
    </section>
    <aside>
      <ProgressCard/>
      <section><h2>"How to solve it"</h2><p>{how_to_solve(studio.current.design)}</p></section>
    </aside>
  </div>
}

type Outcome = unpainted | unsolved | solved | second_answer

live current_outcome = if studio.current.verdict() == :unpainted {
  Outcome.unpainted
} else if not @is_solved {
  Outcome.unsolved
} else if attempt.filled == studio.current.design.picture {
  Outcome.solved
} else {
  Outcome.second_answer
}

view ProgressCard() {
  lines = studio.current.design.picture.width + studio.current.design.picture.height
  met = attempt.clues.count_shared(studio.current.clues)

  <section class="attempt-progress" role="status">
    <Report outcome={@current_outcome} met={met} lines={lines}/>
  </section>

  // The card changes during a stroke. If the page's height followed it, the grid would jump. So all
  // that it could say lies unseen behind it, and it's as tall as the tallest.
  for possible in Outcome.all {
    <section class="spacer" aria-hidden="true">
      <Report outcome={possible} met={lines} lines={lines}/>
    </section>
  }
}

view Report(outcome: Outcome, met: Int, lines: Int) {
  match outcome {
    :unpainted => {
      <h2>"Nothing to solve yet"</h2>
      <p>"Paint a picture first."</p>
    }
    :unsolved => {
      <h2>"{met} of {lines} lines match"</h2>
      <progress aria-label="Lines that match their clues" max={lines} value={met}></progress>
      <p>"A clue fades when its line matches. Nothing that you do here changes your picture."</p>
    }
    :solved => {
      <h2 class="success"><Icon name={icons.party_popper}/>"Solved!"</h2>
      <p>"Every line matches, and it's the picture that you painted."</p>
    }
    :second_answer => {
      <h2 class="warning">"You found a second answer"</h2>
      <p>"Every line matches, but this isn't your picture. A reader could end up here too."</p>
    }
  }
}
