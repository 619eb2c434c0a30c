// Says how many cells are given to the reader, and offers to choose some.
import ../rules/choice { Aim }
import ../state/chooser { Status }
import ../state/studio

pub view GivensCard() {
  count = studio.current.design.count_givens()
  is_working = chooser.status == :working

  <section class="givens" tabindex="-1">
    <div class="row">
      <h2>
        if count == 0 { "No givens" } else { {count.with_noun("given", "givens")} }
      </h2>
      <button class="small ghost end" disabled={count == 0} on.click={studio.remove_givens()}>
        "Remove givens"
      </button>
    </div>
    <div class="row">
      <select
        aria-label="Aim"
        disabled={is_working}
        value={chooser.aim}
        on.change={chooser.set_aim(value)}
      >
        for aim in Aim.all { <option value={aim.name}>{aim.label}</option> }
      </select>
      <button
        disabled={not chooser.can_start}
        aria-disabled={is_working}
        on.click={chooser.start()}
      >
        "Choose givens"
      </button>
    </div>
    <div class="row report">
      if is_working { <span class="spinner"></span> }
      <small role="status">{describe(chooser.status)}</small>
      if is_working {
        <button class="small end" on.click={chooser.cancel()}>"Cancel"</button>
      }
    </div>
  </section>
}

fn describe(status: Status) -> Text {
  match status {
    :idle => "A given is a cell that's printed for the reader."
    :working => "Choosing givens…"
    :added(count) => "Added {count.with_noun("given", "givens")}."
    :already_met => "The aim is already met, so none were added."
    :canceled => "Canceled, so none were added."
    :interrupted => "The puzzle changed, so none were added."
  }
}
