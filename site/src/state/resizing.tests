// Resizing crops a picture, and what resizing alone has cropped can be brought back.
import random
import test_tabs { BrowserTab, open_tab, role, wait }

import ../helpers {
  count_filled, drag, givens_on, ink, open_design, open_with, pick, reload_with, row_clues,
  saved_design, saved_picture, saved_text, set_height, set_width,
}
import ../rules/design { Design }
import ../rules/edits { resized }
import ../rules/grid { Side }
import ../rules/picture { to_text }
import ../rules/random_pictures { speckled, with_some_givens }

with test_tabs

fn open_key() -> BrowserTab {
  tab = open_tab("/")
  pick(tab, "Start from Spare key")
  wait(1s)
  tab
}

test "Undo brings back what a smaller size cropped" {
  tab = open_tab("/")
  before = ink(tab)
  set_height(tab, 3)
  expect row_clues(tab) == "1 11 | 1 9 2 | 1 9 1"
  tab.click("Undo")
  expect ink(tab) == before and tab.value("Height") == "15"
}

// The browser picks an option at each key, so typing "19" chooses 10 on the way.
test "typing a width of 19 crops one column from a picture that's 20 wide" {
  tab = open_with("#################### ##................##")
  set_width(tab, 10)
  set_width(tab, 19)
  expect row_clues(tab) == "19 | 1 2"
}

test "cropped cells and givens come back after a reload, or a look at another picture" {
  set_time_limit(120s)
  tab = open_key()
  key = ink(tab)
  tab.click("Give")
  drag(tab, [(1, 0)])
  set_width(tab, 5)
  expect givens_on(tab) == ("", "")
  if each(false, true) {
    tab.reload()
  } else {
    for name in ["Time for tea", "Spare key"] { pick(tab, "Open {name}") }
  }

  set_width(tab, 15)
  expect ink(tab) == key and key.words().list().size == 31 and givens_on(tab) == ("1,0", "")
}

test "cropped cells come back after more sizes than there are saved steps" {
  set_time_limit(120s)
  tab = open_with(("#".repeat(25) + " ").repeat(4))
  for _ in 0..22 { tab.press_in(role(:field, "Width"), "up") }
  expect tab.value(role(:field, "Width")) == "3"
  tab.reload()
  set_width(tab, 25)
  expect count_filled(tab) == 100
}

test "cropped cells don't come back once the picture has changed in another way" {
  set_time_limit(120s)
  tab = open_key()
  set_width(tab, 5)
  drag(tab, [(0, 0)])
  tab.reload()
  set_width(tab, 15)
  expect ink(tab) == "5,0 5,2 6,2 7,2 8,2 9,2"
}

test "cropped cells outlast damage to another picture, and damage to them costs nothing else" {
  set_time_limit(120s)
  tab = open_with("#.##.# ......")
  set_width(tab, 2)
  (sound, damage, expected) = each(
    (`}]`, `},null]`, "0,0 2,0 3,0 5,0"),
    (`"uncropped":"`, `"uncropped":"!`, "2,0 3,0"),
    (`"uncropped":`, `"uncropped":7,"was":`, "2,0 3,0"),
    (`"##"`, `"#."`, "2,0"),
  )
  reload_with(tab, saved_text(tab).replace(sound, damage))
  set_width(tab, 6)
  expect ink(tab) == expected
}

type Act = nothing | reload | look_elsewhere | rename | wait_for_room | invert

test "in either tab, a size is cut from the picture as it was last changed, whatever came between" {
  set_time_limit(5m)
  seed = each(0..6)
  var whole = with_some_givens(speckled(9, 9, u32(seed), percent: 80), u32(seed), percent: 20)
  var dice = random.new(seed)
  tabs = [open_design(whole), open_tab("/")]
  tabs[0].click("New")
  pick(tabs[0], "Open Time for tea")
  var name = "Time for tea"
  for turn in 0..12 {
    tab = tabs[dice.below(2)]
    match Act.all[dice.below(Act.all.size)] {
      :nothing => {}
      :reload => for either in tabs { either.reload() }
      :look_elsewhere => for title in ["Untitled", name] { pick(tab, "Open {title}") }
      :rename => {
        name = "No. {turn}"
        tab.type("Picture's name", name)
      }
      :wait_for_room => {
        tab.set_storage_full(true)
        set_width(tab, 13)
        tab.set_storage_full(false)
      }
      :invert => {
        tab.press_in("Your picture", "i")
        whole = saved_design(tab)
      }
    }

    (width, height) = (Side(2 + dice.below(11)), Side(2 + dice.below(11)))
    set_width(tab, width)
    set_height(tab, height)
    expect saved_design(tab) == whole.resized(width, height)
    wait(1s)
  }
}

type Step = width(Side) | height(Side) | invert | move | undo | redo | start_another
type Steps = List<Step> where 6 <= it.size <= 12

test "a size gives the same picture, whichever sizes were passed on the way" (
  seed: u32,
  steps: Steps,
) {
  set_time_limit(120s)
  var before_resizing = speckled(12, 12, seed, percent: 80)
  tab = open_with(to_text(before_resizing).join(" "))
  for step in steps {
    before_step = saved_picture(tab)
    var width = before_step.width, height = before_step.height
    match step {
      :width(side) => width = side
      :height(side) => height = side
      :invert => tab.press_in("Your picture", "i")
      :move => tab.press_in("Your picture", "d")
      :undo => tab.press_in("Your picture", "ctrl+z")
      :redo => tab.press_in("Your picture", "ctrl+shift+z")
      :start_another => tab.click("New")
    }

    if step is :width(_) | :height(_) {
      set_width(tab, width)
      set_height(tab, height)
      expect to_text(saved_picture(tab)) == to_text(resized(before_resizing, width, height))
    } else if step == :start_another or saved_picture(tab) != before_step {
      before_resizing = saved_picture(tab)
    }
  }
}
