// The screen that replays the reasoning, a step at a time.
import icons { Icon }

import ../rules/drawing { Frame, column_band, dots, row_band, squares }
import ../rules/puzzle { Puzzle }
import ../rules/replay { Step, steps_of }
import ./board { Bands, Board, ClueNumbers, GivenCells, GridLines, MarkedCells, Shading }
import ./verdict { VerdictCard }

const step_time = 1100ms

pub view WatchScreen(puzzle: Puzzle) {
  var done = 0
  var is_paused = false

  live steps = steps_of(puzzle)
  live step = @steps.get(@done - 1)
  live is_over = @done >= @steps.size
  live is_playing = not @is_paused and not @is_over

  task play {
    run while @is_playing

    loop {
      await sleep(step_time)
      @done += 1
    }
  }

  fn go_to(count: Int) { (@done, @is_paused) = (count, true) }

  <div class="screen">
    <section class="desk">
      <div class="toolbar">
        <button
          class="play"
          disabled={@steps.is_empty()}
          on.click={
            @is_paused = @is_playing
            if @is_over { @done = 0 }
          }
        >
          if @is_playing {
            <Icon name={icons.pause}/>"Pause"
          } else if @is_over {
            <Icon name={icons.rotate_ccw}/>"Replay"
          } else {
            <Icon name={icons.play}/>"Play"
          }
        </button>
        <input
          type="range"
          aria-label="Step"
          min="0"
          max={@steps.size}
          value={@done}
          on.input={go_to(value)}
        />
      </div>
      <StepBoard puzzle={puzzle} step={@step} is_last={@is_over}/>
      <footer class="caption">{caption(puzzle, @step, @is_over)}</footer>
    </section>
    <aside>
      <VerdictCard puzzle={puzzle}/>
      <StepsCard steps={@steps} done={@done} on.choose={go_to(value)}/>
    </aside>
  </div>
}

fn opening_caption(puzzle: Puzzle, is_last: Bool) -> Text {
  match (puzzle.design.count_givens(), is_last) {
    (0, false) => "A reader begins with just the clues."
    (0, true) => "No line settles even one cell, so a reader can't begin."
    (count, false) => "A reader begins with the clues and {count.with_noun("given", "givens")}."
    (_, true) if puzzle.undecided() == 0 => "Every cell is given, so there's nothing to work out."
    (_, true) => "No line settles a cell that isn't given, so a reader can't begin."
  }
}

fn caption(puzzle: Puzzle, latest: Step?, is_last: Bool) -> Text {
  step = latest else return opening_caption(puzzle, is_last)
  left = step.marks.count(:undecided)
  outcome = if left == 0 {
    "That's the whole picture."
  } else if is_last {
    "No line can settle the other {left}."
  } else {
    "{left} to go."
  }

  cells = step.settled.size.with_noun("cell", "cells")
  "Round {step.round}: the {step.lines.name} settle {cells}. {outcome}"
}

view StepBoard(puzzle: Puzzle, step: Step?, is_last: Bool) {
  frame = Frame.snug(puzzle.clues)

  <div class="paper">
    <Board frame={frame} role="img" aria-label="What a reader knows so far">
      <Bands frame={frame} clues={puzzle.clues}/>
      if step is some(shown) {
        <Progress key={(shown.round, shown.lines)} frame={frame} step={shown}/>
      }
      <GivenCells printed={puzzle.design.printed()}/>
      if is_last { <Shading cells={puzzle.undecided_cells()}/> }
      <ClueNumbers clues={puzzle.clues}/>
      <GridLines clues={puzzle.clues}/>
    </Board>
  </div>
}

// What's known after a step, with that step's own work in blue.
view Progress(frame: Frame, step: Step) {
  for at in step.useful_lines() {
    <path
      class="useful-line"
      d={if step.lines == :rows { row_band(frame, at) } else { column_band(frame, at) }}
    />
  }
  <MarkedCells marks={step.marks}/>
  <path class="fresh-ink" d={squares(step.settled.filter(cell => step.marks.at(cell) == :filled))}/>
  <path
    class="dots fresh-dots"
    d={dots(step.settled.filter(cell => step.marks.at(cell) == :blank))}
  />
}

view StepsCard(steps: [Step], done: Int, on.choose: Int) {
  most = steps.map(step => step.settled.size).max() else 1

  <section>
    <h2>"Cells settled at each step"</h2>
    <ol>
      for at, step in steps key at {
        <li>
          <button
            class="plain step"
            class.to-come={at >= done}
            aria-pressed={at + 1 == done}
            on.click={on.choose(at + 1)}
          >
            <span>"Round {step.round}, {step.lines.name} "</span>
            <span class="bar" style.width="{100 * step.settled.size / most}%"></span>
            <span class="number">{step.settled.size}</span>
          </button>
        </li>
      }
    </ol>
    <small class="muted">
      "A round reads every row, and then every column. Up to 2 rounds is gentle, up to 4 moderate, up to 7 tricky, and more is fiendish."
    </small>
  </section>
}
