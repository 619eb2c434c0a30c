// Looks for helpful changes whenever the picture is stuck. A large search takes a second or two, so
// it runs in a worker while the painting goes on.
import worker

import ../rules/advice { Advice, Suggestion }
import ../rules/change { Change }
import ../rules/puzzle { Puzzle }
import ./studio

const most_shown = 5

// A stroke changes the picture many times a second, so a search waits for it to rest.
const rest = 150ms

var advice: Advice? = none
var considered: Change? = none

// It's none until the picture that's on the screen has been searched, with Mirror as it is now.
pub live found: List<Suggestion>? = @advice?.about(studio.current.design, studio.is_mirrored)

pub live best: List<Suggestion> = if @found is some(found) {
  found[..min(found.size, most_shown)]
} else {
  []
}

// The suggestion that the pointer or the focus is on.
pub live previewed: Change? =
  @best.first_where(suggestion => suggestion.change == @considered)?.change

// The cells to shade, which during a preview are those that the change would leave undecided.
pub live shaded = match @previewed {
  some(change) => Puzzle(change.applied_to(studio.current.design)).undecided_cells()
  none => studio.current.undecided_cells()
}

pub live would_settle =
  studio.current.undecided_cells().filter(cell => @previewed is not none and not @shaded.has(cell))

task search {
  run while studio.current.undecided() > 0
  restart on studio.current.design, studio.is_mirrored

  @considered = none
  await sleep(rest)
  (design, is_mirrored) = (studio.current.design, studio.is_mirrored)
  @advice = await worker.run(() => Advice.search(design, is_mirrored))
    else Advice.search(design, is_mirrored)
}

pub fn consider(change: Change?) { @considered = change }

// A second click on a suggestion does nothing, since by then it's about an older picture.
pub fn accept(suggestion: Suggestion) {
  if not @best.has(suggestion) { return }
  @considered = none
  studio.change(design => suggestion.change.applied_to(design))
}
