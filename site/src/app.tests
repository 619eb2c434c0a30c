import test_tabs { css, open_tab, wait }

import ./helpers { cells_in, column_clues, open_with, row_clues, verdict }

with test_tabs

test "the page opens on a teacup whose steam is undecided" {
  tab = open_tab("/")
  expect row_clues(tab)
    == "1 1 | 1 1 | 1 1 | 1 1 | 0 | 11 | 1 11 | 1 9 2 | 1 9 1 | 1 9 2 | 2 10 | 9 | 7 | 13 | 11"
  expect column_clues(tab).starts_with("1 | 6 2 | 1 2 2 | 1 1 5 4 | 1 1 10 | 10 | ")
  expect cells_in(tab, ".shading")
    == "3,0 4,0 7,0 8,0 3,1 4,1 7,1 8,1 3,2 4,2 7,2 8,2 3,3 4,3 7,3 8,3"
  expect verdict(tab) == "16 cells undecided"
  expect tab.is_visible("209 of 225 cells settled in 3 rounds")
}

test "every screen fits a phone, with the largest picture and the longest clues" {
  set_time_limit(120s)
  (odd, even) = ("#.".repeat(12) + "# ", ".#".repeat(12) + ". ")
  tab = open_with((odd + even).repeat(12) + odd)
  tab.resize(360, 740)
  for name in ["Paint", "Watch it solve", "Try it", "Print", "Pictures"] {
    tab.click(name)
    wait(1s)
    expect not tab.overflows_horizontally(css("html"))
  }
}

test "no run of clicks and keys breaks the page" {
  set_time_limit(5m)
  open_tab("/").run_random_steps(150)
}
