import json
import test_tabs { BrowserTab, TestFile, becomes_true, css, open_tab, role, wait }

import ../helpers {
  delete, drag, given_teacup, ink, open_design, own_names, pick, saved_text, set_width,
}
import ../rules/picture { to_text }

with test_tabs

// Returns the one file that's downloaded.
fn save_backup(tab: BrowserTab) -> TestFile {
  for label in ["Pictures", "Save a backup", "Close"] { tab.click(label) }
  expect becomes_true(20s, () => tab.downloads().size == 1)
  tab.downloads()[0]
}

// Returns what the page says about it. Pictures has to be open.
fn open_backup(tab: BrowserTab, contents: [u8]) -> Text {
  tab.add_file("chosen", "application/octet-stream", contents)
  tab.type("Open a backup", "chosen")
  report = css(".backup [role=status]")
  expect becomes_true(20s, () => not tab.texts(report).join("").is_empty())
  tab.texts(report).join("")
}

test "a backup adds what was deleted or changed since, once, and other files change nothing" {
  set_time_limit(120s)
  tab = open_tab("/")
  for name in ["Night owl", "Spare key", "With love"] { pick(tab, "Start from {name}") }
  heart = ink(tab)
  delete(tab, "Time for tea")
  file = save_backup(tab)
  expect file.name == "picture-logic-backup.json"
  delete(tab, "Spare key")
  wait(1s)
  drag(tab, [(0, 0)])

  tab.click("Pictures")
  expect open_backup(tab, file.body) == "2 added, 1 skipped as already here, 0 couldn't be read."
  expect tab.texts(css(".own .name")) == ["With love", "Night owl", "With love", "Spare key"]
  restored = saved_text(tab)
  expect open_backup(tab, file.body) == "0 added, 3 skipped as already here, 0 couldn't be read."
  for other in [concat([[0x89], "PNG\r\n"]), List<u8>(), concat([`{"pictures":[]}`])] {
    expect open_backup(tab, other) == "That file isn't a Picture Logic backup. Nothing has changed."
  }

  tab.click("Close")
  expect saved_text(tab) == restored and ink(tab) == "0,0 {heart}"
  tab.click("Undo")
  expect ink(tab) == heart and not tab.is_visible(role(:alert))
}

test "a damaged picture in a backup doesn't hide the rest, and is warned of until that's dismissed" {
  tab = open_tab("/")
  tab.click("Pictures")
  text = `{"kind":"Picture Logic backup","pictures":[{"name":"A","rows":["#.",".."]},`
    + `{"name":"B","rows":["##","."]},{"name":"C","rows":["##","#."]}]}`
  expect open_backup(tab, text) == "2 added, 0 skipped as already here, 1 couldn't be read."
  expect tab.texts(css(".own .name")) == ["Time for tea", "A", "C"]
  tab.click("Open C")
  tab.press_in("Your picture", "i")
  expect ink(tab) == "1,1"
  expect tab.texts(role(:alert)) == ["1 picture couldn't be read from the backup."]
  tab.click("Dismiss")
  expect not tab.is_visible(role(:alert))
  tab.reload()
  expect own_names(tab) == ["C", "Time for tea", "A"]
}

test "a tab that couldn't save doesn't skip a picture that another tab has deleted since" {
  set_time_limit(120s)
  (first, second) = (open_tab("/"), open_tab("/"))
  pick(first, "Start from Night owl")
  first.set_storage_full(true)
  first.click("New")
  first.set_storage_full(false)
  file = save_backup(second)
  delete(second, "Time for tea")
  first.click("Pictures")
  expect open_backup(first, file.body) == "1 added, 1 skipped as already here, 0 couldn't be read."
  expect first.texts(css(".own .name")) == ["Untitled", "Night owl", "Time for tea"]
}

test "a backup has the givens, and a picture is skipped only if they match too" {
  set_time_limit(120s)
  tab = open_design(given_teacup())
  file = save_backup(tab)
  for label in ["Remove givens", "Pictures"] { tab.click(label) }
  expect open_backup(tab, file.body) == "1 added, 0 skipped as already here, 0 couldn't be read."
  expect tab.texts(css(".own .tile"))
    == ["Time for tea 15 × 15 16 undecided", "Time for tea 15 × 15 ★★☆☆ Moderate"]

  older = json.fill(
    `{"kind":"Picture Logic backup","pictures":[{"name":"Time for tea","rows":?}]}`,
    to_text(given_teacup().picture),
  )
  for text in [file.body, concat([older])] {
    expect open_backup(tab, text) == "0 added, 1 skipped as already here, 0 couldn't be read."
  }
}

test "a picture comes back from a backup without its steps or its cropped part" {
  set_time_limit(120s)
  tab = open_tab("/")
  pick(tab, "Start from Spare key")
  set_width(tab, 5)
  file = save_backup(tab)
  delete(tab, "Spare key")
  tab.click("Pictures")
  expect open_backup(tab, file.body) == "1 added, 1 skipped as already here, 0 couldn't be read."
  tab.click("Open Spare key")
  expect tab.is_disabled("Undo")
  set_width(tab, 15)
  expect ink(tab) == "5,2 6,2 7,2 8,2 9,2"
}
