// Undo's steps stay with their picture.
import random
import test_tabs { BrowserTab, open_tab, role, wait }

import ../helpers {
  count_filled, delete, drag, ink, open_with, own_names, pick, reload_with, run_from_menu,
  saved_design, saved_picture, saved_text, set_width, store_text,
}
import ../rules/design { Design }
import ../rules/picture { Picture }
import ../rules/samples
import ../rules/snapshot { packed }

with test_tabs

fn press_times(tab: BrowserTab, key: Str, count: Int) {
  tab.focus("Your picture")
  for _ in 0..count { tab.press(key) }
}

// Each move to the right is a step, so the dot's column counts them.
fn open_with_dot() -> BrowserTab { open_with("#" + ".".repeat(24) + " " + ".".repeat(25)) }

test "Clear can be undone after a reload" {
  tab = open_tab("/")
  pick(tab, "Start from Night owl")
  owl = ink(tab)
  run_from_menu(tab, "Clear")
  tab.reload()
  expect ink(tab) == ""
  tab.click("Undo")
  expect ink(tab) == owl and count_filled(tab) == 120
}

test "each picture keeps its own steps while another is open" {
  set_time_limit(120s)
  tab = open_tab("/")
  pick(tab, "Start from Spare key")
  set_width(tab, 5)
  expect count_filled(tab) == 5
  pick(tab, "Start from With love")
  heart = ink(tab)
  wait(1s)
  drag(tab, [(0, 0)])

  pick(tab, "Open Spare key")
  tab.click("Undo")
  expect tab.value(role(:field, "Width")) == "15" and tab.value(role(:field, "Height")) == "5"
  expect count_filled(tab) == 31 and tab.is_disabled("Undo")
  pick(tab, "Open With love")
  expect ink(tab) == "0,0 {heart}"
  tab.click("Undo")
  expect ink(tab) == heart
}

test "twenty steps outlast a rename in another tab, and a reload" {
  set_time_limit(120s)
  first = open_tab("/")
  first.click("New")
  for at in 0..22 { drag(first, [(at % 15, at / 15)]) }
  open_tab("/").type("Picture's name", "Fence")
  wait(1s)
  first.reload()
  for _ in 0..20 { first.click("Undo") }
  expect ink(first) == "0,0 1,0" and first.value("Picture's name") == "Fence"
}

test "Undo goes back 200 steps while the picture stays open" {
  set_time_limit(120s)
  tab = open_with_dot()
  press_times(tab, "d", 203)
  press_times(tab, "ctrl+z", 200)
  expect ink(tab) == "3,0" and tab.is_disabled("Undo")
}

test "older steps are saved in place of those that are undone" {
  tab = open_with_dot()
  press_times(tab, "d", 24)
  press_times(tab, "ctrl+z", 3)
  tab.reload()
  press_times(tab, "ctrl+z", 20)
  expect ink(tab) == "1,0"
}

test "renaming a picture or deleting another, in either tab, takes no step from Undo or Redo" {
  set_time_limit(120s)
  tab = open_with_dot()
  tab.click("New")
  pick(tab, "Open Test card")
  press_times(tab, "d", 24)
  tab.click("Undo")

  other = if each(false, true) { open_tab("/") } else { tab }
  other.type("Picture's name", "Dot")
  delete(other, "Untitled")
  wait(1s)
  expect own_names(tab) == ["Dot"]
  tab.click("Redo")
  expect ink(tab) == "24,0"
  press_times(tab, "ctrl+z", 24)
  expect ink(tab) == "0,0" and tab.is_disabled("Undo")
}

test "a rename keeps the steps that its tab hasn't heard of" {
  tab = open_with_dot()
  before = saved_text(tab)
  press_times(tab, "d", 2)
  after = saved_text(tab)
  store_text(tab, before)
  store_text(tab, after, is_heard: false)
  tab.type("Picture's name", "Dot")
  tab.click("Undo")
  expect ink(tab) == "1,0" and tab.value("Picture's name") == "Dot"
}

test "a rename that's only heard of at the next change takes no steps away" {
  tab = open_with_dot()
  press_times(tab, "d", 23)
  store_text(tab, saved_text(tab).replace("Test card", "Dot"), is_heard: false)
  tab.press("d")
  press_times(tab, "ctrl+z", 24)
  expect ink(tab) == "0,0"
}

test "deleting a picture leaves none of its steps in the browser" {
  tab = open_tab("/")
  tab.press("i")
  expect saved_text(tab).contains(packed(Design(samples.teacup)))
  delete(tab, "Time for tea")
  expect not saved_text(tab).contains(packed(Design(samples.teacup)))
  expect tab.stored_keys(:unsent) == ["shelf"]
}

test "two pictures with the same id and the same cells still have their own steps" {
  tab = open_tab("/")
  teacup = ink(tab)
  run_from_menu(tab, "Clear")
  pick(tab, "Start from Night owl")
  run_from_menu(tab, "Clear")
  reload_with(tab, saved_text(tab).replace(`"id":1`, `"id":0`))
  tab.click("Undo")
  expect count_filled(tab) == 120
  pick(tab, "Open Time for tea")
  tab.click("Undo")
  expect ink(tab) == teacup
}

test "a damaged step costs neither the picture nor its other steps" {
  tab = open_with_dot()
  tab.press("d")
  second_step = `"` + packed(saved_design(tab)) + `"`
  tab.press("d")
  reload_with(tab, saved_text(tab).replace(second_step, each(`"junk"`, "7")))
  expect ink(tab) == "2,0" and not tab.is_visible(role(:alert))
  tab.click("Undo")
  expect ink(tab) == "0,0" and tab.is_disabled("Undo")
}

type Act = move_right | move_down | undo | reload | swap_pictures

test "in two tabs, Undo retraces the states of whichever picture is open" {
  set_time_limit(120s)
  first = open_tab("/")
  store_text(
    first,
    `{"next_id":2,"entries":[{"id":0,"name":"0","rows":["#..","..."]},`
      + `{"id":1,"name":"1","rows":["#..","..."]}]}`,
  )
  second = open_tab("/")
  var states: List<List<Picture>> = List.filled(2, [saved_picture(first)]), open = 0
  var dice = random.new(each(0..6))
  for _ in 0..30 {
    act = Act.all[dice.below(Act.all.size)]
    tab = [first, second][dice.below(2)]
    match act {
      :move_right | :move_down => {
        press_times(tab, if act == :move_right { "d" } else { "s" }, 1)
        states[open].push(saved_picture(tab))
      }
      :undo => {
        press_times(tab, "ctrl+z", 1)
        if states[open].size > 1 { _ = states[open].pop() }
      }
      :reload => tab.reload()
      :swap_pictures => {
        open = 1 - open
        pick(tab, "Open {open}")
      }
    }

    expect saved_picture(tab) == states[open].last()
    for either in [first, second] { expect either.is_enabled("Undo") == (states[open].size > 1) }
  }
}

test "painting in another tab cuts Undo to its last 20 steps" {
  set_time_limit(120s)
  (first, second) = (open_tab("/"), open_tab("/"))
  first.click("New")
  for at in 0..30 { drag(first, [(at % 15, at / 15)]) }
  drag(second, [(14, 14)])
  wait(1s)
  for _ in 0..20 { first.click("Undo") }
  expect ink(first) == List.filled_by(11, x => "{x},0").join(" ") and first.is_disabled("Undo")
}
