import test_tabs { open_tab, role }

import ../helpers {
  delete, drag, ink, open_text, open_with, own_names, reload_with, store_text, verdict,
}

with test_tabs

// One row of B is a cell short, and D has the same id as A.
const damaged = `{"entries":[{"id":0,"name":"A","rows":["#..","..."]},`
  + `{"id":1,"name":"B","rows":["##.",".."]},`
  + `{"id":2,"name":"C","rows":["###","..."]},`
  + `{"id":0,"name":"D","rows":["###","#.."]}],"next_id":4}`

const warning = "1 picture couldn't be read. The others saved in this browser are still here."

test "one damaged picture doesn't hide the rest, and the old text is kept" {
  set_time_limit(120s)
  tab = open_text(damaged)
  expect own_names(tab) == ["A", "C", "D"] and tab.texts(role(:alert)) == [warning]
  drag(tab, [(2, 1)])
  expect tab.texts(role(:alert)) == [warning]
  delete(tab, "D")
  expect own_names(tab) == ["A", "C"]
  tab.reload()
  expect own_names(tab) == ["A", "C"] and ink(tab) == "0,0 2,1"
  expect tab.stored(:unsent, "shelf.unread") == damaged
}

test "a warning stays until it's dismissed, and then stays away" {
  (text, expected) = each(
    (damaged[..], warning),
    (
      `{"entries":[{},{}]}`,
      "2 pictures couldn't be read. This browser has no others, so this is a fresh start.",
    ),
    ("junk", "The pictures saved in this browser couldn't be read, so this is a fresh start."),
  )
  tab = open_text(text)
  if each(false, true) { tab.press("i") }
  tab.reload()
  expect tab.texts(role(:alert)) == [expected]
  tab.click("Dismiss")
  expect not tab.is_visible(role(:alert))
  tab.reload()
  expect not tab.is_visible(role(:alert)) and tab.stored(:unsent, "shelf.unread") == text
}

test "a wrong next id loses no picture, and needs no warning" {
  tab = open_text(`{"entries":[{"id":0,"name":"A","rows":["#.","##"]}],"next_id":0}`)
  tab.click("New")
  expect own_names(tab) == ["Untitled", "A"] and not tab.is_visible(role(:alert))
}

test "a picture whose givens are damaged opens without them, and the old text is kept" {
  text = `{"entries":[{"id":0,"name":"A","rows":["#.","##"],"givens":["##"]}],"next_id":1}`
  tab = open_text(text)
  expect ink(tab) == "0,0 0,1 1,1" and tab.is_visible("No givens")
  tab.click("New")
  expect own_names(tab) == ["Untitled", "A"] and not tab.is_visible(role(:alert))
  expect tab.stored(:unsent, "shelf.unread") == text
}

test "a page that's open when the text is damaged keeps the pictures that it has" {
  tab = open_tab("/")
  tab.type("Picture's name", "Mine")
  store_text(tab, damaged, is_heard: each(true, false))
  tab.click("New")
  tab.reload()
  expect own_names(tab) == ["Untitled", "Mine"] and tab.stored(:unsent, "shelf.unread") == damaged
}

test "clearing the browser's data isn't undone by a page that's open" {
  tab = open_with("#. ##")
  store_text(tab, none)
  tab.click("New")
  expect own_names(tab) == ["Untitled", "Time for tea"] and not tab.is_visible(role(:alert))
}

test "saved text that can't be read is reported, and the page still works" {
  tab = open_tab("/")
  expect not tab.is_visible(role(:alert))
  text = each(
    `{"entries":[],"next_id":1}`,
    `{"entries":[{"id":0,"name":"","rows":["#","##"]}],"next_id":1}`,
    `{"entries":[{"id":0,"name":"","rows":["#.","##"]}],"next_`,
  )
  reload_with(tab, text)
  expect tab.has_text(role(:alert), "couldn't be read") and verdict(tab) == "16 cells undecided"

  // The fresh start doesn't destroy it.
  tab.click("New")
  expect tab.stored(:unsent, "shelf.unread") == text
}
