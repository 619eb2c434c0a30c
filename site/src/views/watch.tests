import test_tabs { BrowserTab, css, open_tab, wait }

import ../helpers { cells_in, given_teacup, givens_on, open_design, open_with, verdict }
import ../rules/helpers as rule_helpers { design_of }

with test_tabs

fn said(tab: BrowserTab) -> Text { tab.texts(css(".caption")).join("") }

test "the replay shows what each step settles, and ends on the shading" {
  tab = open_with("#### .... #... .#..")
  tab.click("Watch it solve")
  expect said(tab) == "A reader begins with just the clues."
  expect tab.texts(css(".step")) == ["Round 1, rows 8", "Round 1, columns 4"]

  wait(step_time)
  expect said(tab) == "Round 1: the rows settle 8 cells. 8 to go."
  expect cells_in(tab, ".fresh-ink") == "0,0 1,0 2,0 3,0"
  expect tab.count(css(".useful-line")) == 2 and tab.count(css(".shading")) == 0

  wait(1m)
  expect said(tab) == "Round 1: the columns settle 4 cells. No line can settle the other 4."
  expect cells_in(tab, ".fresh-dots") == "2,2 3,2 2,3 3,3"
  expect cells_in(tab, ".desk .ink") == "0,0 1,0 2,0 3,0"
  expect cells_in(tab, ".shading") == "0,2 1,2 0,3 1,3"
}

test "the replay can be paused, moved by hand and played again" {
  tab = open_with(".#. ### .#.")
  tab.click("Watch it solve")
  tab.click("Pause")
  wait(1m)
  expect tab.value("Step") == "0"
  tab.click("Round 1, columns 6")
  expect said(tab) == "Round 1: the columns settle 6 cells. That's the whole picture."
  tab.click("Replay")
  expect tab.value("Step") == "0"
  tab.type("Step", "1")
  wait(1m)
  expect said(tab) == "Round 1: the rows settle 3 cells. 6 to go."
  expect cells_in(tab, ".useful-line") == "0,1"
}

test "a puzzle that can't be begun says so" {
  tab = open_with("#. .#")
  tab.click("Watch it solve")
  expect said(tab).ends_with("a reader can't begin.") and tab.is_disabled("Replay")
}

test "the painting keys do nothing during the replay, and New goes back to painting" {
  tab = open_tab("/")
  tab.click("Watch it solve")
  tab.press("i")
  expect verdict(tab) == "16 cells undecided"
  tab.click("Paint")
  expect tab.is_disabled("Undo")
  tab.click("Watch it solve")
  tab.click("New")
  expect tab.is_visible("Pen")
}

test "the replay starts with just the givens marked, and they aren't a step" {
  tab = open_design(given_teacup())
  tab.click("Watch it solve")
  expect said(tab) == "A reader begins with the clues and 2 givens."
  expect givens_on(tab) == ("4,0", "7,0") and tab.count(css(".desk .ink, .desk .dots")) == 0
  expect tab.texts(css(".step .number")).filter_map(count => count.to_int()).sum() == 225 - 2
  wait(1m)
  expect said(tab).starts_with("Round 3:") and said(tab).ends_with("That's the whole picture.")
}

test "the replay says why there's no step after the givens" {
  (text, reason) = each(
    ("Xo oX", "Every cell is given, so there's nothing to work out."),
    ("#.o .#. ..#", "No line settles a cell that isn't given, so a reader can't begin."),
  )
  tab = open_design(design_of(text))
  tab.click("Watch it solve")
  expect said(tab) == reason
}
