import test_tabs { BrowserTab, css, open_tab, role, wait }

import ../helpers { cells_in, drag, open_with, row_clues, verdict }
import ../rules/design { Design }
import ../rules/grid { Cell }
import ../rules/layouts { solve_by_layouts }
import ../rules/model { blotchy }
import ../rules/picture { flipped, to_text }

with test_tabs

const first_offer = css("li:first-child .offer")

fn offers(tab: BrowserTab) -> List<Text> {
  wait(1s)
  tab.texts(css(".offer"))
}

test "two suggestions mend the teacup, and each does what it said" {
  tab = open_tab("/")
  expect offers(tab) == [
    "1 Fill row 2, column 5 Leaves 8",
    "2 Fill row 2, column 9 Leaves 8",
    "3 Fill row 3, column 4 Leaves 8",
    "4 Fill row 3, column 8 Leaves 8",
    "5 Fill row 1, column 4 Leaves 8",
  ]
  expect tab.is_visible("The best 5 of 24.")
  expect tab.count(css(".pin")) == 5
  tab.click(first_offer)
  expect verdict(tab) == "8 cells undecided"
  expect offers(tab)[0] == "1 Fill row 2, column 9 Settles all"
  tab.click(first_offer)
  expect verdict(tab) == "Ready to print"
  expect offers(tab).is_empty() and tab.count(css(".pin")) == 0
}

test "pointing at a suggestion shows what it would settle, and changes nothing" {
  tab = open_tab("/")
  wait(1s)
  tab.hover(first_offer)
  expect cells_in(tab, ".would-settle") == "3,0 4,0 3,1 4,1 3,2 4,2 3,3 4,3"
  expect cells_in(tab, ".shading") == "7,0 8,0 7,1 8,1 7,2 8,2 7,3 8,3"
  pin = css(".pin:not(.faded) circle")
  expect tab.attribute(pin, "cx") == "90" and tab.attribute(pin, "cy") == "30"
  tab.hover(css("h1"))
  expect cells_in(tab, ".would-settle") == ""
  expect verdict(tab) == "16 cells undecided" and tab.is_disabled("Undo")
}

test "a preview ends if the keyboard leaves the screen while the mouse is on a suggestion" {
  tab = open_tab("/")
  wait(1s)
  tab.hover(first_offer)
  tab.press_in(role(:tab, "Print"), "enter")
  tab.click("Paint")
  expect cells_in(tab, ".would-settle") == ""
}

test "once nothing points at a suggestion, just the undecided cells are shaded" {
  tab = open_tab("/")
  undecided = cells_in(tab, ".shading")
  wait(1s)
  if each(true, false) { tab.hover(first_offer) } else { tab.focus(first_offer) }
  expect cells_in(tab, ".shading") != undecided

  // Each of these takes the suggestion away without moving the mouse, and then brings it back.
  paint_again = (role(:tab, "Paint"), "enter")
  (away, back) = each(
    ((role(:tab, "Watch it solve"), "enter"), paint_again),
    ((role(:tab, "Try it"), "enter"), paint_again),
    ((role(:button, "Pictures"), "enter"), (role(:button, "Close"), "enter")),
    ((css(".surface"), "d"), (css(".surface"), "ctrl+z")),
  )
  tab.press_in(away.0, away.1)
  tab.hover(if tab.is_visible(role(:dialog)) { role(:button, "Close") } else { css("h1") })
  tab.press_in(back.0, back.1)
  wait(1s)
  expect cells_in(tab, ".shading") == undecided and cells_in(tab, ".would-settle") == ""
}

test "suggestions go as soon as the picture changes" {
  tab = open_tab("/")
  wait(1s)
  drag(tab, [(3, 0)])
  expect tab.count(css(".offer, .pin")) == 0 and tab.is_visible("Trying every cell…")
  expect offers(tab)[0].ends_with("Settles all")
}

test "a suggestion can be undone" {
  tab = open_tab("/")
  before = offers(tab)
  tab.click(first_offer)
  expect row_clues(tab).starts_with("1 1 | 2 1 |")
  tab.click("Undo")
  expect offers(tab) == before
}

test "a double click makes just one change" {
  tab = open_tab("/")
  wait(1s)
  tab.double_click(first_offer)
  expect verdict(tab) == "8 cells undecided"
}

test "a filled cell is offered for erasing" {
  tab = open_with("#. .#")
  expect offers(tab)[0] == "1 Erase row 1, column 1 Settles all"
  tab.click("1 Erase row 1, column 1 Settles all")
  expect row_clues(tab) == "0 | 1"
}

test "it says so when no single change helps" {
  tab = open_with("#...#... .#...#.. ..#...#. ...#...# ".repeat(2))
  expect offers(tab).is_empty() and tab.has_text(css(".suggestions"), "No single cell helps")
}

// The rules' own tests run as native code, and this one runs the JavaScript that's shipped.
test "the shading, the rounds and the offers for the largest picture agree with the model" {
  set_time_limit(2m)
  picture = blotchy(25, 25, 5)
  working = solve_by_layouts(Design(picture))
  cells = List.filled_by(625, at => Cell { x: at % 25, y: at / 25 })
  open = cells.filter(cell => working.known[cell.y][cell.x] == :undecided)
  helpful = cells
    .map(cell => (solve_by_layouts(Design(flipped(picture, cell))).undecided(), cell))
    .filter(((left, _)) => left < open.size)

  tab = open_with(to_text(picture).join(" "))
  expect cells_in(tab, ".shading") == open.map(cell => "{cell.x},{cell.y}").join(" ")
  expect tab.is_visible("{625 - open.size} of 625 cells settled in {working.rounds.size} rounds")
  shown = offers(tab)
  expect shown.size == 5 and tab.is_visible("The best 5 of {helpful.size}.")
  least = helpful.map(((left, _)) => left).sorted()
  for at, offer in shown {
    expect helpful.any(
      ((left, cell)) => left == least[at] and offer.ends_with(" {cell.name()} Leaves {left}")
    )
  }
}
