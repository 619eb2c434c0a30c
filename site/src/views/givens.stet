// Says how many cells are given to the reader.
import ../state/studio

pub view GivensCard() {
  count = studio.current.design.count_givens()

  <section class="givens" tabindex="-1">
    <div class="row">
      <h2>
        if count == 0 { "No givens" } else { {count.with_noun("given", "givens")} }
      </h2>
      <button class="small ghost end" disabled={count == 0} on.click={studio.remove_givens()}>
        "Remove givens"
      </button>
    </div>
  </section>
}
