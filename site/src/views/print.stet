// The screen that shows the printout, and has the choices for it.
import icons { Icon }

import ../state/download { save_picture }
import ../state/print_setup { AnswerPlace, Setup }
import ../state/studio
import ./sheets { Sheets }
import ./verdict { VerdictCard }

pub view PrintScreen() {
  <div class="screen">
    <section class="preview" aria-label="Preview"><Sheets/></section>
    <aside>
      <VerdictCard puzzle={studio.current} is_plain={studio.is_plain_view}/>
      <SetupCard/>
      <DownloadCard/>
    </aside>
  </div>
}

view SetupCard() {
  live setup = print_setup.current
  live is_ready = studio.current.verdict() is :ready(_)

  <section>
    <button class.primary={@is_ready} on.click={Window.print()}>
      <Icon name={icons.printer}/>
      if @is_ready { "Print puzzle and answer" } else { "Print a draft" }
    </button>
    <label>
      "Headline"
      <input
        maxlength="60"
        value={@setup.headline}
        on.input={studio.saver.change_setup(Setup { ..@setup, headline: value })}
      />
    </label>
    <label>
      "Set by"
      <input
        maxlength="60"
        placeholder="Your name"
        value={@setup.setter}
        on.input={studio.saver.change_setup(Setup { ..@setup, setter: value })}
      />
    </label>
    <label>
      "Put the answer"
      <select
        value={@setup.answer_place}
        on.change={studio.saver.change_setup(Setup { ..@setup, answer_place: value })}
      >
        for place in AnswerPlace.all { <option value={place.name}>{place.label}</option> }
      </select>
    </label>
    <label>
      <input
        type="checkbox"
        checked={@setup.explains_rules}
        on.change={studio.saver.change_setup(Setup { ..@setup, explains_rules: checked })}
      />
      "Explain how to solve it"
    </label>
  </section>
}

view DownloadCard() {
  <section>
    <h2>"For your own layout"</h2>
    <div class="row">
      <button on.click={await save_picture(studio.current, :puzzle)}>
        <Icon name={icons.download}/>"Puzzle PNG"
      </button>
      <button on.click={await save_picture(studio.current, :answer)}>
        <Icon name={icons.download}/>"Answer PNG"
      </button>
    </div>
  </section>
}
