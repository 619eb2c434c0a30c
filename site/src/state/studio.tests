import test_tabs { open_tab, role, wait }

import ../helpers { drag, point_at, row_clues, verdict }

with test_tabs

test "the picture and its name outlast a reload, and so does an Undo" {
  tab = open_tab("/")
  drag(tab, [(3, 0)])
  drag(tab, [(7, 0)])
  tab.type("Picture's name", "Elevenses")
  tab.click("Undo")
  tab.reload()
  expect verdict(tab) == "8 cells undecided" and tab.value("Picture's name") == "Elevenses"
}

test "neither Undo nor an unfinished stroke erases what another tab painted" {
  set_time_limit(120s)
  (first, second) = (open_tab("/"), open_tab("/"))
  drag(first, [(3, 0)])
  point_at(first, 0, 0)
  first.pointer_down()
  drag(second, [(7, 0)])
  wait(1s)
  first.pointer_up()
  expect row_clues(first).starts_with("2 2 |") and first.is_disabled("Undo")
  expect row_clues(second).starts_with("2 2 |")
}

test "saved text that can't be read is reported, and the page still works" {
  tab = open_tab("/")
  expect not tab.is_visible(role(:alert))
  text = each(
    `{"entries":[],"next_id":1}`,
    `{"entries":[{"id":0,"name":"","rows":["#","##"]}],"next_id":1}`,
    `{"entries":[{"id":0,"name":"","rows":["#.","##"]}],"next_id":0}`,
  )
  tab.store(:unsent, "shelf", text)
  tab.reload()
  expect tab.has_text(role(:alert), "couldn't be read") and verdict(tab) == "16 cells undecided"

  // The fresh start doesn't destroy it.
  tab.click("New")
  expect tab.stored(:unsent, "shelf.unread") == text
}
