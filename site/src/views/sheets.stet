// The sheets of paper. The preview and the printout are both drawn by this view.
import ../rules/design { Design }
import ../rules/drawing { Frame }
import ../rules/puzzle { Puzzle }
import ../state/print_setup
import ../state/studio
import ./board { Board, ClueBoxes, ClueNumbers, GridLines, Ink, MarkedCells, Thumbnail }
import ./verdict { Grade }

const about_clues =
  "The numbers give the lengths of the runs of filled squares in each row and column, in order. "
    + "There's at least one blank square between runs. Fill them in to find the picture."

const about_givens =
  "Some squares are given to start you off: a solid square is filled, and one with a dot is blank."

pub fn how_to_solve(design: Design) -> Text {
  if design.givens is none { about_clues } else { "{about_clues} {about_givens}" }
}

pub view Sheets() {
  setup = print_setup.current

  <article class="sheet puzzle-sheet">
    <div class="type-area">
      <Heading title={setup.headline} setter={setup.setter.trim()} puzzle={studio.current}/>
      if setup.explains_rules { <p class="rules">{how_to_solve(studio.current.design)}</p> }
      <Figure puzzle={studio.current} shows_answer={false}/>
      if setup.answer_place == :upside_down {
        <SmallAnswer name={studio.open_entry.name} puzzle={studio.current}/>
      }
    </div>
  </article>
  if setup.answer_place == :own_page {
    <article class="sheet answer-sheet">
      <div class="type-area">
        <Heading
          title={answer_title(studio.open_entry.name)}
          setter={setup.setter.trim()}
          puzzle={studio.current}
        />
        <Figure puzzle={studio.current} shows_answer={true}/>
      </div>
    </article>
  }
}

// The picture's name would give it away, so only the answer has it.
fn answer_title(name: Str) -> Text {
  if name.is_blank() { "Answer" } else { "Answer: {name.trim()}" }
}

view Heading(title: Str, setter: Str, puzzle: Puzzle) {
  <div class="heading">
    <h2>{title}</h2>
    <p class="byline">
      if not setter.is_empty() { <span>"Set by {setter} "</span> }
      <span>"{puzzle.design.picture.width} × {puzzle.design.picture.height} "</span>
      match puzzle.verdict() {
        :ready(difficulty) => <Grade difficulty={difficulty}/>
        :stuck(undecided) => <strong>"Draft: {undecided} cells undecided"</strong>
        :unpainted => <strong>"Draft: nothing painted"</strong>
      }
    </p>
  </div>
}

view Figure(puzzle: Puzzle, shows_answer: Bool) {
  frame = Frame.snug(puzzle.clues)

  <div class="figure" style.--units={frame.height}>
    <Board
      frame={frame}
      role="img"
      aria-label={if shows_answer { "The answer" } else { "The puzzle" }}
    >
      <ClueBoxes clues={puzzle.clues}/>
      <ClueNumbers clues={puzzle.clues}/>
      if shows_answer {
        <Ink cells={puzzle.design.picture.cells_with(true)}/>
      } else if puzzle.design.givens is not none {
        <MarkedCells marks={puzzle.design.printed()}/>
      }
      <GridLines clues={puzzle.clues}/>
    </Board>
  </div>
}

view SmallAnswer(name: Str, puzzle: Puzzle) {
  <div class="small-answer">
    <Thumbnail picture={puzzle.design.picture} role="img" aria-label="The answer"/>
    <p>{answer_title(name)}</p>
  </div>
}
