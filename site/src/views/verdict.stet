// Says whether a puzzle is ready, and how hard it is.
import icons { Icon }

import ../rules/puzzle { Difficulty, Puzzle }

pub view VerdictCard(puzzle: Puzzle, is_plain: Bool = false) {
  live cells = puzzle.design.picture.width * puzzle.design.picture.height
  live settled = @cells - puzzle.undecided()
  live rounds = puzzle.solution.rounds.size.with_noun("round", "rounds")
  live verdict = puzzle.verdict()

  <section
    class="verdict"
    class.ready={@verdict is :ready(_)}
    class.stuck={@verdict is :stuck(_)}
    role="status"
  >
    match @verdict {
      :unpainted => {
        <h2><Icon name={icons.pencil}/>"Nothing painted yet"</h2>
        <p>"Drag across the grid to paint. The clues write themselves as you go."</p>
      }
      :stuck(undecided) => {
        <h2>
          if not is_plain { <span class="swatch hatched"></span> }
          "{undecided} cells undecided"
        </h2>
        place = if is_plain { "before the picture is done" } else { "at the shaded cells" }
        <p>"Going line by line, a reader gets stuck {place}."</p>
        <progress aria-label="Cells settled" max={@cells} value={@settled}></progress>
        <small>"{@settled} of {@cells} cells settled in {@rounds}"</small>
      }
      :ready(difficulty) => {
        <h2><Icon name={icons.badge_check}/>"Ready to print"</h2>
        <p>
          "Line-by-line reasoning settles all {@cells} cells, so there's just one answer and no guessing."
        </p>
        <p class="grade"><Grade difficulty={difficulty}/><small>"{@rounds} of reasoning"</small></p>
      }
    }
  </section>
}

pub view Grade(difficulty: Difficulty) {
  stars = "★".repeat(difficulty.stars) + "☆".repeat(Difficulty.all.size - difficulty.stars)

  <strong class="difficulty"><span aria-hidden="true">"{stars} "</span>{difficulty.label}</strong>
}
