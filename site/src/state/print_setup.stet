// How the printout is laid out. A newsletter looks the same in each issue, so all pictures share
// this.
import json { Json }
import storage

pub table AnswerPlace | label: Str {
  own_page            | "On a page of its own"
  upside_down         | "Upside down, under the puzzle"
}

pub data Setup {
  headline: Text = "Picture Logic",
  setter: Text = "",
  explains_rules: Bool = true,
  answer_place: AnswerPlace = :own_page,
}

pub Setup is Json

const setup_key = "print-setup"

live saved = storage.slot(setup_key, Setup {}, shows_notice: false)

pub live current = @saved.value
pub live is_waiting = @saved.has_failed

// While choices wait for room, this is what was saved when this tab last looked.
var base = Setup {}

// Saves just the choices that were made in this tab, over whatever another has saved meanwhile.
pub fn change(ours: Setup) {
  before = if @is_waiting { @base } else { @current }
  newest = json.try_decode<Setup>(Storage.get(:local, setup_key) else "") else before
  @saved.set(Setup {
    headline: latest(before.headline, ours.headline, newest.headline),
    setter: latest(before.setter, ours.setter, newest.setter),
    explains_rules: latest(before.explains_rules, ours.explains_rules, newest.explains_rules),
    answer_place: latest(before.answer_place, ours.answer_place, newest.answer_place),
  })

  @base = newest
}

pub fn retry() {
  if @is_waiting { change(@current) }
}

fn latest<T: Equal + Copy>(before: T, ours: T, theirs: T) -> T {
  if ours == before { theirs } else { ours }
}
