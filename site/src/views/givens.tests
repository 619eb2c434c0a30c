import test_tabs { BrowserTab, becomes_true, css, open_tab, wait }

import ../helpers {
  cells_in, column_clues, drag, given_teacup, givens_on, ink, open_design, open_with, point_at,
  row_clues, run_from_menu, saved_picture, set_width, verdict,
}
import ../rules/helpers as rule_helpers { design_of, picture_of }

with test_tabs

fn count_said(tab: BrowserTab) -> Text { tab.texts(css(".givens h2")).join("") }

fn painted(tab: BrowserTab) -> List<Text> { [ink(tab), row_clues(tab), column_clues(tab)] }

test "two givens make the teacup ready, and leave its cells and clues alone" {
  set_time_limit(120s)
  tab = open_tab("/")
  before = painted(tab)
  expect count_said(tab) == "No givens" and tab.is_disabled("Remove givens")
  tab.click("Give")
  wait(1s)
  drag(tab, [(4, 0)])
  expect verdict(tab) == "8 cells undecided" and count_said(tab) == "1 given"
  other_curl = "7,0 8,0 7,1 8,1 7,2 8,2 7,3 8,3"
  expect cells_in(tab, ".shading") == other_curl
  expect becomes_true(20s, () => tab.is_visible("The best 5 of 16."))
  expect tab.texts(css(".offer .badge")) == List.filled(5, "Settles all")
  tab.hover(css("li:first-child .offer"))
  expect cells_in(tab, ".shading") == "" and cells_in(tab, ".would-settle") == other_curl

  drag(tab, [(7, 0)])
  expect tab.texts(css(".verdict .difficulty")) == ["★★☆☆ Moderate"]
  expect tab.is_visible("3 rounds of reasoning") and count_said(tab) == "2 givens"
  expect givens_on(tab) == ("4,0", "7,0")
  expect painted(tab) == before and saved_picture(tab).count(true) == 118
}

test "a given shows its cell as it's now painted, and moves with it" {
  tab = open_design(given_teacup())
  drag(tab, [(4, 0)])
  expect givens_on(tab) == ("", "4,0 7,0") and tab.is_visible("4 rounds of reasoning")
  tab.click("Undo")
  run_from_menu(tab, "Invert")
  expect givens_on(tab) == ("7,0", "4,0") and verdict(tab) == "4 cells undecided"
  tab.click("Undo")
  run_from_menu(tab, "Move up")
  expect givens_on(tab) == ("4,14", "7,14")
  run_from_menu(tab, "Clear")
  expect count_said(tab) == "No givens"
}

test "a suggestion or the bucket leaves a cell given" {
  tab = open_design(design_of("#.o .#. ..."))
  wait(1s)
  tab.click(css("li:first-child .offer"))
  expect verdict(tab) == "Ready to print" and givens_on(tab) == ("", "2,0")
  tab.click("Bucket")
  drag(tab, [(2, 2)])
  expect givens_on(tab) == ("2,0", "")
}

test "cropped givens come back, and so do removed ones, even after a reload" {
  tab = open_design(given_teacup())
  before = painted(tab)
  set_width(tab, 5)
  expect givens_on(tab) == ("", "2,0") and tab.is_visible("2 rounds of reasoning")
  set_width(tab, 15)
  expect givens_on(tab) == ("4,0", "7,0")
  tab.click("Remove givens")
  expect verdict(tab) == "16 cells undecided" and painted(tab) == before
  tab.reload()
  tab.click("Undo")
  expect givens_on(tab) == ("4,0", "7,0") and verdict(tab) == "Ready to print"
  tab.click("Redo")
  expect givens_on(tab) == ("", "")
}

test "the mirror gives both sides, 0 rounds is gentle, and a blank picture is never ready" {
  set_time_limit(120s)
  tab = open_with("#. .#")
  expect verdict(tab) == "4 cells undecided"
  for key in ["g", "m"] { tab.press(key) }
  drag(tab, [(0, 0)])
  expect givens_on(tab) == ("0,0", "1,0") and tab.is_visible("1 round of reasoning")
  drag(tab, [(0, 1)])
  expect tab.texts(css(".verdict .difficulty")) == ["★☆☆☆ Gentle"]
  expect tab.is_visible("0 rounds of reasoning")
  tab.press("p")
  drag(tab, [(0, 0), (1, 1)])
  expect verdict(tab) == "Nothing painted yet" and count_said(tab) == "4 givens"
}

test "a stroke takes givens back if it starts on one, or with the right button or Shift" {
  set_time_limit(120s)
  tab = open_with("##... .....")
  tab.press("g")
  drag(tab, [(0, 0), (4, 0)])
  expect givens_on(tab) == ("0,0 1,0", "2,0 3,0 4,0")
  drag(tab, [(3, 0), (4, 0), (4, 1)])
  expect givens_on(tab) == ("0,0 1,0", "2,0")
  for x in [2, 3] {
    point_at(tab, x, 0)
    tab.right_click(css(".surface"))
  }

  for key in ["left", "shift+space", "left", "shift+space"] { tab.press_in("Your picture", key) }
  expect givens_on(tab) == ("0,0", "") and saved_picture(tab) == picture_of("##... .....")
}

test "the keyboard gives while Space is held, and a change of tool ends the stroke" {
  tab = open_with("#... ....")
  tab.press_in("Your picture", "g")
  tab.key_down("space")
  tab.press("right")
  expect tab.texts(css(".paper [aria-live]")) == ["row 1, column 2, not filled, given"]
  for key in ["p", "right"] { tab.press(key) }
  tab.key_up("space")
  tab.key_down("space")
  for key in ["g", "right"] { tab.press(key) }
  tab.key_up("space")
  expect givens_on(tab) == ("0,0", "1,0") and saved_picture(tab) == picture_of("#.#. ....")
}

test "Plain view hides the givens' marks, but they still count" {
  tab = open_design(given_teacup())
  marks = css(".surface :is(.given-ink, .given-dots, .given-frames)")
  expect tab.count(marks) == 4
  tab.click("Plain view")
  expect tab.count(marks) == 0
  expect count_said(tab) == "2 givens" and verdict(tab) == "Ready to print"
}

test "another tab shows the givens, keeps them through a rename, and can undo them" {
  (first, second) = (open_tab("/"), open_tab("/"))
  for key in ["g", "space"] { first.press_in("Your picture", key) }
  wait(1s)
  second.type("Picture's name", "Elevenses")
  for tab in [first, second] { expect givens_on(tab) == ("", "0,0") }
  second.click("Undo")
  wait(1s)
  expect givens_on(first) == ("", "")
}
