// Whenever storage is full, and in whichever tab, a change is warned of and then saved later.
import json
import random
import test_tabs { BrowserTab, open_tab, wait }

import ../helpers {
  delete, drag, full_warning, ink, open_shelf, open_with, own_names, pick, saved_shelf, store_text,
}
import ../rules/helpers as rule_helpers { design_of }
import ../rules/shelf { Shelf, blank_design }

with test_tabs

type Act = start | paint | rename | open | delete

fn saved_names(tab: BrowserTab) -> List<Text> {
  saved_shelf(tab).entries.map(entry => Text(entry.title()))
}

// Each version of a picture gets a name of its own. It's owed to her until she changes or deletes
// it, in a tab that shows it.
test "two tabs end up with just the pictures that they were last left with" {
  set_time_limit(5m)
  var shelf = Shelf("A", design_of("#.. ..."))
  for name in ["B", "C"] { shelf.add(name, design_of("#.. ...")) }
  first = open_tab("/")
  store_text(first, json.encode(shelf))
  tabs = [first, open_tab("/")]

  var owed: List<Text> = ["A", "B", "C"]
  var dice = random.new(each(0..20))
  for turn in 0..16 {
    (tab, is_full) = (tabs[dice.below(2)], dice.below(2) == 0)
    tab.set_storage_full(is_full)
    names = own_names(tab)
    other = names[dice.below(names.size)]
    act = Act.all[dice.below(Act.all.size)]
    match act {
      :start => tab.click("New")
      :paint => tab.press_in("Your picture", "i")
      :rename => {}
      :open => {
        if other == names[0] { continue }
        pick(tab, "Open {other}")
      }
      :delete => {
        if names.size == 1 { continue }
        delete(tab, other)
        owed.retain(name => name != other)
      }
    }

    if act is :start | :paint | :rename {
      if act != :start { owed.retain(name => name != names[0]) }
      owed.push("No. {turn}")
      tab.type("Picture's name", "No. {turn}")
    }

    expect tab.is_visible(full_warning) == is_full
    if is_full { tab.click("Dismiss") } else { expect own_names(tab) == saved_names(tab) }
    tab.set_storage_full(false)
    wait(1s)
  }

  for tab in tabs {
    tab.click("New")
    wait(1s)
  }

  expect saved_names(first).filter(name => name != "Untitled").sorted() == owed.sorted()
  for tab in tabs { expect own_names(tab) == saved_names(first) }
}

test "the printout's setup is warned of and waits too, and either kind of change saves both" {
  set_time_limit(120s)
  (first, second) = (open_tab("/"), open_tab("/"))
  first.set_storage_full(true)
  first.type("Picture's name", "Elevenses")
  first.click("Print")
  for headline in ["Spring", "Summer"] {
    first.click("Dismiss")
    first.type("Headline", headline)
    expect first.is_visible(full_warning)
  }

  first.set_storage_full(false)
  second.click("Print")
  second.type("Set by", "Ada")
  wait(1s)
  first.click(each("New", "Explain how to solve it"))
  expect not first.is_visible(full_warning)
  first.reload()
  first.click("Print")
  expect first.value("Headline") == "Summer" and first.value("Set by") == "Ada"
  expect own_names(first).has("Elevenses")
}

test "if another tab has changed or deleted a picture that's waiting, it's saved as one of its own" {
  set_time_limit(120s)
  (first, second) = (open_with("#.. ..."), open_tab("/"))
  first.set_storage_full(true)
  for _ in 0..22 { first.press_in("Your picture", "d") }
  first.set_storage_full(false)
  is_deleted = each(false, true)
  if is_deleted { delete(second, "Test card") } else { second.press_in("Your picture", "s") }

  wait(1s)
  drag(first, [(2, 1)])
  theirs = if is_deleted { blank_design } else { design_of("... #..") }
  expect saved_shelf(first).entries.map(entry => entry.design) == [design_of(".#. ..#"), theirs]

  // It still has all its steps, which is more than are saved.
  for _ in 0..23 { first.press("ctrl+z") }
  expect ink(first) == "0,0" and first.is_disabled("Undo")
}

test "a deletion that's waiting is dropped if another tab has changed that picture" {
  set_time_limit(120s)
  var shelf = Shelf("Bee", design_of("##. ..."))
  shelf.add("Ant", design_of("#.. ..."))
  (first, second) = (open_shelf(shelf), open_tab("/"))
  first.set_storage_full(true)
  first.click("New")
  delete(first, "Bee")
  expect first.is_visible(full_warning)

  first.set_storage_full(false)
  pick(second, "Open Bee")
  wait(1s)
  drag(second, [(2, 1)])
  wait(1s)
  expect own_names(first) == ["Untitled", "Ant"]

  wait(1s)
  drag(first, [(0, 0)])
  wait(1s)
  expect not first.is_visible(full_warning)
  for tab in [first, second] { expect own_names(tab) == ["Untitled", "Bee", "Ant"] }
  expect saved_shelf(first).entries.map(entry => entry.design.picture.count(true)) == [1, 3, 1]
}
