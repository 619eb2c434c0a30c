import test_tabs { becomes_true, css, open_tab }

import ../helpers { cells_in, column_clues, drag, ink, point_at, row_clues, verdict }

with test_tabs

test "the clues and the shading follow a stroke before it ends" {
  tab = open_tab("/")
  point_at(tab, 3, 0)
  tab.pointer_down()
  expect row_clues(tab).starts_with("2 1 | 1 1 |")
  expect column_clues(tab).starts_with("1 | 6 2 | 1 2 2 | 2 1 5 4 |")
  expect cells_in(tab, ".shading") == "7,0 8,0 7,1 8,1 7,2 8,2 7,3 8,3"
  point_at(tab, 8, 0)
  tab.pointer_up()
  point_at(tab, 12, 0)
  expect row_clues(tab).starts_with("6 | 1 1 |")
  expect ink(tab).starts_with("3,0 4,0 5,0 6,0 7,0 8,0 3,1 7,1 ")
  expect cells_in(tab, ".shading") == "" and verdict(tab) == "Ready to print"
}

test "a stroke that starts on ink erases, and is undone as one step" {
  tab = open_tab("/")
  expect tab.is_disabled("Undo")
  drag(tab, [(4, 0), (9, 0)])
  expect row_clues(tab).starts_with("0 | 1 1 |")
  tab.click("Undo")
  expect row_clues(tab).starts_with("1 1 | 1 1 |") and tab.is_disabled("Undo")
  tab.press("ctrl+shift+z")
  expect row_clues(tab).starts_with("0 | 1 1 |") and tab.is_disabled("Redo")
}

test "a press on the clues paints nothing, even if it's dragged onto the grid" {
  tab = open_tab("/")
  drag(tab, [(-1, 0), (2, 0)])
  expect row_clues(tab).starts_with("1 1 |") and tab.is_disabled("Undo")
}

test "Undo in the middle of a stroke takes it back and ends it" {
  tab = open_tab("/")
  point_at(tab, 0, 0)
  tab.pointer_down()
  tab.press("ctrl+z")
  point_at(tab, 2, 0)
  tab.pointer_up()
  expect row_clues(tab).starts_with("1 1 |") and tab.is_disabled("Undo")
}

test "the mirror paints both sides" {
  tab = open_tab("/")
  tab.click("Mirror")
  drag(tab, [(0, 0), (1, 0)])
  expect ink(tab).starts_with("0,0 1,0 4,0 8,0 13,0 14,0 3,1 ")
}

test "the keyboard paints while Space is held, and stops at the edge" {
  tab = open_tab("/")
  tab.focus("Your picture")
  tab.press("left")
  tab.key_down("space")
  tab.press("right")
  tab.key_up("space")
  tab.press("right")
  expect row_clues(tab).starts_with("2 1 1 |")
  expect tab.texts(css(".paper [aria-live]")) == ["row 1, column 3, not filled"]
}

test "a ready puzzle leads on to trying it and printing it" {
  tab = open_tab("/")
  expect not tab.is_visible("Set up the printout")
  drag(tab, [(3, 0), (7, 0)])
  tab.click("Solve it yourself first")
  expect tab.is_visible("Start over")
  tab.click("Paint")
  tab.click("Set up the printout")
  expect tab.is_visible("Print puzzle and answer")
}

test "with Shift held, a stroke only erases" {
  tab = open_tab("/")
  tab.press_in("Your picture", "shift+space")
  expect row_clues(tab).starts_with("1 1 |")
  tab.press("space")
  expect row_clues(tab).starts_with("1 1 1 |")
  tab.press("shift+space")
  expect row_clues(tab).starts_with("1 1 |")
}

test "the right button only erases" {
  tab = open_tab("/")
  for x in [0, 4] {
    point_at(tab, x, 0)
    tab.right_click(css(".surface"))
  }

  expect ink(tab).starts_with("8,0 3,1 ")
}

test "Plain view hides just Paint's hatching and pins, until a reload" {
  set_time_limit(120s)
  tab = open_tab("/")
  expect becomes_true(20s, () => tab.count(css(".pin")) == 5) and not tab.is_checked("Plain view")
  tab.click("Plain view")
  expect tab.count(css(".shading, .pin")) == 0
  expect verdict(tab) == "16 cells undecided" and tab.count(css(".offer")) == 5
  tab.click("Print")
  expect tab.texts(css(".preview .byline strong")) == List.filled(2, "Draft: 16 cells undecided")
  tab.click("Watch it solve")
  expect becomes_true(20s, () => tab.count(css(".shading")) == 1)

  tab.click("Paint")
  drag(tab, [(3, 0)])
  expect verdict(tab) == "8 cells undecided"
  expect becomes_true(20s, () => tab.count(css(".offer"), showing: "Settles all") > 0)
  expect tab.count(css(".shading, .pin")) == 0
  tab.press_in("Plain view", "ctrl+z")
  expect verdict(tab) == "16 cells undecided"

  if each(false, true) { tab.reload() } else { tab.click("Plain view") }
  expect not tab.is_checked("Plain view") and tab.count(css(".shading")) == 1
}

test "in Plain view, the verdict points to shaded cells only where there still are some" {
  tab = open_tab("/")
  expect tab.has_text(css(".verdict"), "shaded") and tab.count(css(".swatch")) == 1
  tab.click("Plain view")
  for (screen, is_shaded) in [("Paint", false), ("Print", false), ("Watch it solve", true)] {
    tab.click(screen)
    expect tab.has_text(css(".verdict"), "shaded") == is_shaded
    expect tab.is_visible(css(".swatch")) == is_shaded
  }
}

test "a stroke keeps Mirror as it was when the stroke began" {
  tab = open_tab("/")
  tab.click("New")
  tab.focus("Your picture")
  tab.key_down("space")
  for key in ["right", "m", "right"] { tab.press(key) }
  tab.key_up("space")
  expect ink(tab) == "0,0 1,0 2,0"
  for key in ["down", "space"] { tab.press(key) }
  expect ink(tab) == "0,0 1,0 2,0 2,1 12,1"
  for _ in 0..2 { tab.click("Undo") }
  expect ink(tab) == "" and tab.is_disabled("Undo")
}
