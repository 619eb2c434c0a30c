// How the printout is laid out. A newsletter looks the same in each issue, so all pictures share
// this.
import json { Json }
import storage

import ./unsaved

pub table AnswerPlace | label: Str {
  own_page            | "On a page of its own"
  upside_down         | "Upside down, under the puzzle"
}

pub data Setup {
  headline: Text = "Picture Logic",
  setter: Text = "",
  explains_rules: Bool = true,
  answer_place: AnswerPlace = :own_page,
}

pub Setup is Json

live saved = storage.slot("print-setup", Setup {}, shows_notice: false)

pub live current = @saved.value
pub live is_waiting = @saved.has_failed

pub fn choose(setup: Setup) {
  @saved.set(setup)
  if @saved.has_failed { unsaved.warn_again() }
}
