// Where storage is short, saved steps give way to pictures. Where it's full, changes wait for room.
import json
import random
import test_tabs { BrowserTab, open_tab, wait }

import ../helpers {
  delete, drag, full_warning, ink, open_shelf, open_with, own_names, pick, saved_shelf, saved_text,
  store_text,
}
import ../rules/design { Design }
import ../rules/helpers as rule_helpers { design_of }
import ../rules/picture { blank }
import ../rules/shelf { Shelf, blank_design }

with test_tabs

// Chromium has room for this many characters of keys and values.
const quota = 5 * 1024 * 1024

fn step_counts(tab: BrowserTab) -> List<Size> {
  saved_shelf(tab).entries.map(entry => entry.steps.size)
}

// The teacup has 20 steps, and the owl, which is open, has 5.
fn open_with_steps() -> BrowserTab {
  tab = open_tab("/")
  for _ in 0..20 { tab.press_in("Your picture", "d") }
  pick(tab, "Start from Night owl")
  for _ in 0..5 { tab.press_in("Your picture", "d") }
  tab
}

fn nearly_fill_storage(tab: BrowserTab) {
  // Asking about the layout moves the test to Chromium, which has a real limit.
  _ = tab.bounding_box("Your picture")
  tab.store(:local, "ballast", "x".repeat(quota - saved_text(tab).size - 250))
}

test "with storage nearly full, the oldest picture's steps make room for a new picture" {
  set_time_limit(120s)
  tab = open_with_steps()
  nearly_fill_storage(tab)
  tab.click("New")
  expect not tab.is_visible(full_warning)
  [0, 5, teacup_steps] = step_counts(tab) else panic("the owl should keep its steps")
  expect 10 < teacup_steps < 20
  tab.reload()
  expect own_names(tab) == ["Untitled", "Night owl", "Time for tea"]
}

test "if nothing can be saved, the page says so, Undo still works, and no steps are lost" {
  tab = open_with_steps()
  before = ink(tab)
  tab.set_storage_full(true)
  tab.press("i")
  expect tab.is_visible(full_warning)
  tab.click("Undo")
  expect ink(tab) == before
  tab.set_storage_full(false)
  tab.click("Redo")
  expect not tab.is_visible(full_warning) and step_counts(tab) == [6, 20]
}

test "steps give way when a copy of damaged text wouldn't fit" {
  set_time_limit(120s)
  tab = open_with_steps()
  (sound, damage) = each((`"next_id":2`, `"next_id":0`), (`"steps":[`, `"steps":[7,`))
  store_text(tab, saved_text(tab).replace(sound, damage))
  nearly_fill_storage(tab)
  tab.reload()
  tab.click("New")
  expect not tab.is_visible(full_warning)
  expect step_counts(tab) is [0, 5, _]
  old_text = tab.stored(:unsent, "shelf.unread") else ""
  if sound == `"next_id":2` {
    expect old_text.contains(damage) and old_text.contains("Night owl")
  }

  tab.reload()
  expect own_names(tab) == ["Untitled", "Night owl", "Time for tea"]
}

// No picture has steps to give up.
fn open_with_no_room() -> BrowserTab {
  var shelf = Shelf("Large", Design(blank(25, 25)))
  shelf.add("Huge", Design(blank(25, 25)))
  shelf.add("Small", design_of("#. ##"))
  tab = open_shelf(shelf)
  nearly_fill_storage(tab)
  tab
}

test "a picture that couldn't be saved is saved once another tab has made room" {
  set_time_limit(120s)
  first = open_with_no_room()
  second = open_tab("/")
  first.click("New")
  drag(first, [(0, 0)])
  first.click("Dismiss")
  for name in ["Large", "Huge"] {
    delete(second, name)
    wait(1s)
  }

  pick(second, "Start from With love")
  wait(1s)
  for x in [2, 4, 6] { drag(first, [(x, 0)]) }
  wait(1s)
  for reloads in [false, true] {
    for tab in [first, second] {
      if reloads { tab.reload() }
      expect own_names(tab) == ["Untitled", "With love", "Small"]
      expect ink(tab) == "0,0 2,0 4,0 6,0" and not tab.is_visible(full_warning)
    }
  }
}

test "steps that another tab has saved give way to a picture that's waiting" {
  set_time_limit(120s)
  first = open_with_no_room()
  second = open_tab("/")
  first.click("New")
  delete(second, "Large")
  pick(second, "Open Huge")
  for _ in 0..5 { second.press_in("Your picture", "i") }
  wait(1s)
  expect step_counts(second) == [5, 0]
  drag(first, [(0, 0)])
  expect not first.is_visible(full_warning) and own_names(first) == ["Untitled", "Huge", "Small"]
  [1, huge_steps, 0] = step_counts(first) else panic("the new picture should keep its step")
  expect huge_steps < 5
}

test "the warning comes back at the next change that isn't saved" {
  set_time_limit(120s)
  tab = open_with_no_room()
  tab.click("New")
  drag(tab, [(0, 0)])
  tab.click("Dismiss")
  expect not tab.is_visible(full_warning)
  drag(tab, [(2, 0)])
  expect tab.is_visible(full_warning)
}

test "the printout's setup is warned of and waits like a picture, and either kind of change saves both" {
  set_time_limit(120s)
  (first, second) = (open_tab("/"), open_tab("/"))
  first.set_storage_full(true)
  first.type("Picture's name", "Elevenses")
  first.click("Print")
  for headline in ["Spring", "Summer"] {
    first.click("Dismiss")
    first.type("Headline", headline)
    expect first.is_visible(full_warning)
  }

  first.set_storage_full(false)
  second.click("Print")
  second.type("Set by", "Ada")
  wait(1s)
  first.click(each("New", "Explain how to solve it"))
  expect not first.is_visible(full_warning)
  first.reload()
  first.click("Print")
  expect first.value("Headline") == "Summer" and first.value("Set by") == "Ada"
  expect own_names(first).has("Elevenses")
}

test "if another tab has changed or deleted a picture that's waiting, it's saved as one of its own" {
  set_time_limit(120s)
  (first, second) = (open_with("#.. ..."), open_tab("/"))
  first.set_storage_full(true)
  for _ in 0..22 { first.press_in("Your picture", "d") }
  first.set_storage_full(false)
  is_deleted = each(false, true)
  if is_deleted { delete(second, "Test card") } else { second.press_in("Your picture", "s") }

  wait(1s)
  drag(first, [(2, 1)])
  theirs = if is_deleted { blank_design } else { design_of("... #..") }
  expect saved_shelf(first).entries.map(entry => entry.design) == [design_of(".#. ..#"), theirs]

  // It still has all its steps, which is more than are saved.
  for _ in 0..23 { first.press("ctrl+z") }
  expect ink(first) == "0,0" and first.is_disabled("Undo")
}

test "a deletion that's waiting is dropped if another tab has changed that picture" {
  set_time_limit(120s)
  var shelf = Shelf("Bee", design_of("##. ..."))
  shelf.add("Ant", design_of("#.. ..."))
  (first, second) = (open_shelf(shelf), open_tab("/"))
  first.set_storage_full(true)
  first.click("New")
  delete(first, "Bee")
  expect first.is_visible(full_warning)

  first.set_storage_full(false)
  pick(second, "Open Bee")
  wait(1s)
  drag(second, [(2, 1)])
  wait(1s)
  expect own_names(first) == ["Untitled", "Ant"]

  wait(1s)
  drag(first, [(0, 0)])
  wait(1s)
  expect not first.is_visible(full_warning)
  for tab in [first, second] { expect own_names(tab) == ["Untitled", "Bee", "Ant"] }
  expect saved_shelf(first).entries.map(entry => entry.design.picture.count(true)) == [1, 3, 1]
}

type Act = start | paint | rename | open | delete

fn saved_names(tab: BrowserTab) -> List<Text> {
  saved_shelf(tab).entries.map(entry => Text(entry.title()))
}

// Each version of a picture gets a name of its own. It's owed to her until she changes or deletes
// it, in a tab that shows it.
test "two tabs end up with just the pictures that they were last left with" {
  set_time_limit(5m)
  var shelf = Shelf("A", design_of("#.. ..."))
  for name in ["B", "C"] { shelf.add(name, design_of("#.. ...")) }
  first = open_tab("/")
  store_text(first, json.encode(shelf))
  tabs = [first, open_tab("/")]

  var owed: List<Text> = ["A", "B", "C"]
  var dice = random.new(each(0..20))
  for turn in 0..16 {
    (tab, is_full) = (tabs[dice.below(2)], dice.below(2) == 0)
    tab.set_storage_full(is_full)
    names = own_names(tab)
    other = names[dice.below(names.size)]
    act = Act.all[dice.below(Act.all.size)]
    match act {
      :start => tab.click("New")
      :paint => tab.press_in("Your picture", "i")
      :rename => {}
      :open => {
        if other == names[0] { continue }
        pick(tab, "Open {other}")
      }
      :delete => {
        if names.size == 1 { continue }
        delete(tab, other)
        owed.retain(name => name != other)
      }
    }

    if act is :start | :paint | :rename {
      if act != :start { owed.retain(name => name != names[0]) }
      owed.push("No. {turn}")
      tab.type("Picture's name", "No. {turn}")
    }

    expect tab.is_visible(full_warning) == is_full
    if is_full { tab.click("Dismiss") } else { expect own_names(tab) == saved_names(tab) }
    tab.set_storage_full(false)
    wait(1s)
  }

  for tab in tabs {
    tab.click("New")
    wait(1s)
  }

  expect saved_names(first).filter(name => name != "Untitled").sorted() == owed.sorted()
  for tab in tabs { expect own_names(tab) == saved_names(first) }
}
