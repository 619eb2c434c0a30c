import test_tabs { BrowserTab, css, open_tab, wait }

import ./helpers {
  cells_in, checkerboard, column_clues, open_with, reload_with, row_clues, saved_text, verdict,
}

with test_tabs

test "the page opens on a teacup whose steam is undecided" {
  tab = open_tab("/")
  expect row_clues(tab)
    == "1 1 | 1 1 | 1 1 | 1 1 | 0 | 11 | 1 11 | 1 9 2 | 1 9 1 | 1 9 2 | 2 10 | 9 | 7 | 13 | 11"
  expect column_clues(tab).starts_with("1 | 6 2 | 1 2 2 | 1 1 5 4 | 1 1 10 | 10 | ")
  expect cells_in(tab, ".shading")
    == "3,0 4,0 7,0 8,0 3,1 4,1 7,1 8,1 3,2 4,2 7,2 8,2 3,3 4,3 7,3 8,3"
  expect verdict(tab) == "16 cells undecided"
  expect tab.is_visible("209 of 225 cells settled in 3 rounds")
}

test "every screen fits a phone, with the largest picture and the longest clues" {
  set_time_limit(120s)
  tab = open_with(checkerboard)
  tab.resize(360, 740)
  for name in ["Paint", "Watch it solve", "Try it", "Print", "Pictures"] {
    tab.click(name)
    wait(1s)
    expect not tab.overflows_horizontally(css("html"))
  }
}

fn expect_board_in_view(tab: BrowserTab) {
  for screen in ["Paint", "Watch it solve", "Try it"] {
    tab.click(screen)
    wait(1s)
    for box in tab.bounding_boxes(css(".masthead, .desk .board, .desk .bare, .desk .clue")) {
      expect box.x >= 0.0 and box.x + box.width <= 1366.0
      expect box.y >= 0.0 and box.y + box.height <= 680.0
    }
  }
}

test "the largest grid and all its clues fit a laptop's window, even under a warning" {
  set_time_limit(120s)
  tab = open_with(each(checkerboard, checkerboard.replace("#", ".")))
  tab.resize(1366, 680)
  expect_board_in_view(tab)
  expect tab.bounding_box(css(".desk .bare")).height >= 25.0 * 15.0

  reload_with(tab, saved_text(tab).replace("}]}", "},null]}"))
  expect tab.is_visible("Dismiss")
  expect_board_in_view(tab)
}

test "no run of clicks and keys breaks the page" {
  set_time_limit(5m)
  open_tab("/").run_random_steps(150)
}

// This is the example in README.md.
test "two suggestions take the teacup to a printed puzzle" {
  tab = open_tab("/")
  expect tab.value("Picture's name") == "Time for tea" and verdict(tab) == "16 cells undecided"
  wait(1s)
  tab.click("1 Fill row 2, column 5 Leaves 8")
  expect verdict(tab) == "8 cells undecided"
  wait(1s)
  tab.click("1 Fill row 2, column 9 Settles all")
  expect verdict(tab) == "Ready to print" and tab.is_visible("3 rounds of reasoning")
  expect tab.texts(css(".verdict .difficulty")) == ["★★☆☆ Moderate"]
  tab.click("Print")
  expect tab.texts(css(".preview h2")) == ["Picture Logic", "Answer: Time for tea"]
  expect not tab.has_text(css(".preview"), "Draft")
  tab.click("Print puzzle and answer")
}
