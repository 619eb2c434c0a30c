// What resizing alone has cropped can be brought back.
import test_tabs { BrowserTab, open_tab, role, wait }

import ../helpers { cells_in, drag, givens_on, open_with, pick }

with test_tabs

fn ink(tab: BrowserTab) -> Text { cells_in(tab, ".surface .ink") }

fn set_width(tab: BrowserTab, width: Int) { tab.type(role(:field, "Width"), "{width}") }

fn open_key() -> BrowserTab {
  tab = open_tab("/")
  pick(tab, "Start from Spare key")
  wait(1s)
  tab
}

test "cropped cells and givens come back after a reload, or a look at another picture" {
  set_time_limit(120s)
  tab = open_key()
  key = ink(tab)
  tab.click("Give")
  drag(tab, [(1, 0)])
  set_width(tab, 5)
  expect givens_on(tab) == ("", "")
  if each(false, true) {
    tab.reload()
  } else {
    for name in ["Time for tea", "Spare key"] { pick(tab, "Open {name}") }
  }

  set_width(tab, 15)
  expect ink(tab) == key and key.words().list().size == 31 and givens_on(tab) == ("1,0", "")
}

test "they come back after more sizes than there are saved steps" {
  set_time_limit(120s)
  tab = open_with(("#".repeat(25) + " ").repeat(4))
  for _ in 0..22 { tab.press_in(role(:field, "Width"), "up") }
  expect tab.value(role(:field, "Width")) == "3"
  tab.reload()
  set_width(tab, 25)
  expect ink(tab).words().list().size == 100
}

test "they don't once the picture has changed in another way" {
  set_time_limit(120s)
  tab = open_key()
  set_width(tab, 5)
  drag(tab, [(0, 0)])
  tab.reload()
  set_width(tab, 15)
  expect ink(tab) == "5,0 5,2 6,2 7,2 8,2 9,2"
}
