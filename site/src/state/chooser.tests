import test_tabs { BrowserTab, becomes_true, css, open_tab, wait }

import ../helpers {
  givens_on, ink, open_design, open_with, pick, saved_picture, saved_text, store_text, verdict,
}
import ../rules/helpers as rule_helpers { design_of, giving, snowman }
import ../rules/random_pictures { speckled }
import ../rules/samples

with test_tabs

const working = "Choosing givens…"

fn said(tab: BrowserTab) -> Text { tab.texts(css(".givens [role=status]")).join("") }

// Returns what the page says when it's done.
fn choose_on(tab: BrowserTab) -> Text {
  tab.click("Choose givens")
  expect becomes_true(60s, () => said(tab) != working)
  said(tab)
}

test "the teacup gets 2 givens, as one step, and the same two each time" {
  tab = open_tab("/")
  expect tab.texts(css(".givens option"))
    == ["Any grade", "Tricky or easier", "Moderate or easier", "Gentle"]
  expect choose_on(tab) == "Added 2 givens." and verdict(tab) == "Ready to print"
  expect saved_picture(tab) == samples.teacup
  first_choice = givens_on(tab)
  tab.click("Undo")
  expect givens_on(tab) == ("", "") and tab.is_disabled("Undo") and not said(tab).contains("Added")
  expect choose_on(tab) == "Added 2 givens." and givens_on(tab) == first_choice
}

test "Choose givens counts just those that it adds to hers" {
  tab = open_design(giving(samples.teacup, [(4, 0), (0, 14)]))
  expect choose_on(tab) == "Added 1 given." and givens_on(tab) == ("4,0", "7,0 0,14")
}

test "an aim that's already met changes nothing, and a stricter one eases the puzzle" {
  tab = open_tab("/")
  for (name, label) in [("Night owl", "Gentle"), ("Rainy day", "Any grade")] {
    pick(tab, "Start from {name}")
    tab.type("Aim", label)
    expect choose_on(tab) == "The aim is already met, so none were added."
    expect givens_on(tab) == ("", "") and tab.is_disabled("Undo")
  }

  expect tab.is_visible("8 rounds of reasoning")
  tab.type("Aim", "Moderate or easier")
  expect choose_on(tab) == "Added 3 givens." and tab.is_visible("4 rounds of reasoning")
}

test "Choose givens is disabled while nothing is painted" {
  tab = open_design(design_of("oo oo"))
  expect tab.is_disabled("Choose givens")
  tab.press("i")
  expect tab.is_enabled("Choose givens")
}

test "typing an aim's first letter doesn't run a shortcut" {
  tab = open_tab("/")
  for key in ["g", "m", "a"] { tab.press_in("Aim", key) }
  expect tab.is_disabled("Undo")
  for tool in ["Give", "Mirror"] { expect tab.attribute(tool, "aria-pressed") == "false" }
}

test "Cancel adds no givens, and choosing can be started again" {
  tab = open_tab("/")
  tab.click("Choose givens")
  expect said(tab) == working
  tab.click("Cancel")
  wait(20s)
  expect said(tab) == "Canceled, so none were added." and tab.is_disabled("Undo")
  expect choose_on(tab) == "Added 2 givens."
}

type Interruption = paint | give | change_and_undo | hold_a_stroke | open_a_twin | another_tab

test "Choose givens adds nothing if the cells or givens change, or another picture is opened" {
  set_time_limit(120s)
  interruption = Interruption.all[each(0..Interruption.all.size)]
  (other, tab) = (open_tab("/"), open_tab("/"))
  tab.type("Picture's name", "Twin")
  pick(tab, "Start from Time for tea")
  tab.click("Choose givens")
  expect said(tab) == working
  match interruption {
    :paint => tab.press_in("Your picture", "space")
    :give => for key in ["g", "space"] { tab.press_in("Your picture", key) }
    :change_and_undo => for key in ["d", "ctrl+z"] { tab.press(key) }
    :hold_a_stroke => {
      tab.focus("Your picture")
      tab.key_down("space")
    }
    :open_a_twin => pick(tab, "Open Twin")
    :another_tab => other.press("d")
  }

  wait(20s)
  expect said(tab) == "The puzzle changed, so none were added."
  expect givens_on(tab) == ("", if interruption == :give { "0,0" } else { "" })
  expect saved_text(tab).contains("givens") == (interruption == :give)
}

test "Choose givens doesn't save over a change that it hasn't heard of" {
  tab = open_with("#.. .#.")
  tab.click("Choose givens")
  theirs = saved_text(tab).replace(".#.", "..#")
  store_text(tab, theirs, is_heard: false)
  wait(20s)
  expect said(tab) == "The puzzle changed, so none were added." and saved_text(tab) == theirs
}

test "with storage full, Choose givens keeps the changes that couldn't be saved" {
  tab = open_with("#.. .#.")
  tab.set_storage_full(true)
  tab.press("d")
  expect choose_on(tab) == "Added 1 given." and ink(tab) == "1,0 2,1"
}

test "Choose givens goes on through a rename, a second press and a look at another screen" {
  tab = open_tab("/")
  for _ in 0..2 { tab.press_in("Choose givens", "enter") }
  tab.type("Picture's name", "Elevenses")
  expect said(tab) == working
  tab.click("Print")
  expect becomes_true(20s, () => verdict(tab) == "Ready to print")
  tab.click("Paint")
  expect said(tab) == "Added 2 givens." and tab.value("Picture's name") == "Elevenses"
}

// The rules' own tests run as native code, and this one runs the JavaScript that's shipped.
test "the page makes the same choice as the rules do, for the largest noise" {
  set_time_limit(5m)
  design = Design(speckled(25, 25, 1, percent: 30))
  expected = givens_on(open_design(choose(design, :gentle)))
  tab = open_design(design)
  tab.type("Aim", "Gentle")
  expect choose_on(tab).starts_with("Added") and givens_on(tab) == expected
}
