import json
import test_tabs { open_tab, wait }

import ../helpers {
  drag, ink, open_with, pick, point_at, row_clues, saved_picture, saved_text, set_height, set_width,
  store_text, verdict,
}
import ../rules/helpers as rule_helpers { design_of, picture_of }
import ../rules/shelf { Entry }
import ../rules/snapshot { packed }

with test_tabs

test "the picture and its name outlast a reload, and so does an Undo" {
  tab = open_tab("/")
  drag(tab, [(3, 0)])
  drag(tab, [(7, 0)])
  tab.type("Picture's name", "Elevenses")
  tab.click("Undo")
  tab.reload()
  expect verdict(tab) == "8 cells undecided" and tab.value("Picture's name") == "Elevenses"
}

test "each of several pictures comes back after a reload, with its own name and cells" {
  set_time_limit(120s)
  odd_name = `Zoë's "cat" \ 🐈`
  tab = open_with("##. ..#")
  tab.click("New")
  drag(tab, [(14, 0)])
  tab.type("Picture's name", odd_name)
  pick(tab, "Open Test card")
  drag(tab, [(0, 1)])
  tab.reload()
  expect ink(tab) == "0,0 1,0 0,1 2,1"
  pick(tab, "Open {odd_name}")
  expect ink(tab) == "14,0" and tab.value("Picture's name") == odd_name
}

test "a change goes to its own picture, even if another tab has just started one unheard" {
  tab = open_with("##. ..#")
  var theirs = Shelf("Test card", design_of("##. ..#"))
  theirs.add("Theirs", design_of("#. ##"))
  store_text(tab, json.encode(theirs), is_heard: false)
  tab.press("i")

  var expected = Shelf("Test card", design_of("..# ##."))
  expected.update(Entry { ..expected.entries[0], steps: [packed(design_of("##. ..#"))] })
  expected.add("Theirs", design_of("#. ##"))
  expect saved_text(tab) == json.encode(expected)
}

test "resizing never carries one picture over to another that a second tab has started" {
  tab = open_with("##. ..#")
  var theirs = Shelf("Test card", design_of("##. ..#"))
  theirs.add("Theirs", design_of("#. ##"))
  store_text(tab, json.encode(theirs), is_heard: false)
  set_width(tab, 5)
  set_height(tab, 4)
  expect saved_picture(tab) == picture_of(".. #. ## ..")
}

test "an unfinished stroke doesn't erase what another tab painted, and Undo doesn't skip it" {
  set_time_limit(120s)
  (first, second) = (open_tab("/"), open_tab("/"))
  drag(first, [(3, 0)])
  point_at(first, 0, 0)
  first.pointer_down()
  drag(second, [(7, 0)])
  wait(1s)
  first.pointer_up()
  expect row_clues(first).starts_with("2 2 |")
  expect row_clues(second).starts_with("2 2 |")
  first.click("Undo")
  expect row_clues(first).starts_with("2 1 |")
  first.click("Undo")
  expect row_clues(first).starts_with("1 1 |") and first.is_disabled("Undo")
}
