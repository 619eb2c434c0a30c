// The suggested changes, as a list and as numbered pins on the picture.
import ../rules/advice { Suggestion }
import ../rules/drawing { middle }
import ../state/adviser
import ../state/studio

pub view SuggestionsCard() {
  // An offer that went with an earlier card never heard the pointer leave it.
  task end_old_preview { adviser.consider(none) }

  <section class="suggestions" tabindex="-1">
    <h2>"Changes that would help"</h2>
    match adviser.found?.size {
      none => <p class="muted">"Trying every cell…"</p>
      some(0) if studio.is_mirrored => {
        <p>
          "No single cell helps here while Mirror is on. Try switching it off, thickening the shaded shapes, or joining them to each other or to an edge."
        </p>
      }
      some(0) => {
        <p>
          "No single cell helps here. Try thickening the shaded shapes, or joining them to each other or to an edge."
        </p>
      }
      some(count) => {
        <ol>
          for at, suggestion in adviser.best key at {
            <li><Offer number={at + 1} suggestion={suggestion}/></li>
          }
        </ol>
        <small class="muted">
          if count > adviser.best.size { <span>"The best {adviser.best.size} of {count}. "</span> }
          "Choose one to make it, or point at it to see in green what it would settle."
        </small>
      }
    }
  </section>
}

view Offer(number: Int, suggestion: Suggestion) {
  verb = if studio.current.design.picture.at(suggestion.change.cell) { "Erase" } else { "Fill" }

  <button
    class="plain offer"
    on.click={if event.click_count <= 1 { adviser.accept(suggestion) }}
    on.pointermove={if not event.touch { adviser.consider(suggestion.change) }}
    on.pointerleave={adviser.consider(none)}
    on.focus={adviser.consider(suggestion.change)}
    on.blur={adviser.consider(none)}
  >
    <span class="pin-number">"{number} "</span>
    <span class="change">"{verb} {suggestion.change.name()} "</span>
    if suggestion.left == 0 {
      <span class="badge success">"Settles all"</span>
    } else {
      <span class="badge">"Leaves {suggestion.left}"</span>
    }
  </button>
}

pub view Pins() {
  for at, suggestion in adviser.best key at {
    change = suggestion.change
    for side, cell in change.cells() key side {
      <g class="pin" class.faded={(adviser.previewed else change) != change}>
        <circle cx={middle(cell.x)} cy={middle(cell.y)} r="6.5"/>
        <text x={middle(cell.x)} y={middle(cell.y)}>{at + 1}</text>
      </g>
    }
  }
}
