import test_tabs { BrowserTab, becomes_true, css, open_tab, role, wait }

import ../helpers { cells_in, drag, givens_on, open_with, row_clues, saved_picture, verdict }
import ../rules/design { Design }
import ../rules/drawing { cell_size }
import ../rules/grid { Cell }
import ../rules/helpers as rule_helpers { picture_of, snowman }
import ../rules/layouts { solve_by_layouts }
import ../rules/picture { flipped, to_text }
import ../rules/random_pictures { blotchy }

with test_tabs

const first_offer = css("li:first-child .offer")

fn offers(tab: BrowserTab) -> List<Text> {
  wait(1s)
  tab.texts(css(".offer"))
}

test "two suggestions mend the teacup, and each does what it said" {
  tab = open_tab("/")
  expect offers(tab) == [
    "1 Fill row 2, column 5 Leaves 8",
    "2 Fill row 2, column 9 Leaves 8",
    "3 Fill row 3, column 4 Leaves 8",
    "4 Fill row 3, column 8 Leaves 8",
    "5 Fill row 1, column 4 Leaves 8",
  ]
  expect tab.is_visible("The best 5 of 24.")
  expect tab.count(css(".pin")) == 5
  tab.click(first_offer)
  expect verdict(tab) == "8 cells undecided"
  expect offers(tab)[0] == "1 Fill row 2, column 9 Settles all"
  tab.click(first_offer)
  expect verdict(tab) == "Ready to print"
  expect offers(tab).is_empty() and tab.count(css(".pin")) == 0
}

test "pointing at a suggestion shows what it would settle, and changes nothing" {
  tab = open_tab("/")
  wait(1s)
  tab.hover(first_offer)
  expect cells_in(tab, ".would-settle") == "3,0 4,0 3,1 4,1 3,2 4,2 3,3 4,3"
  expect cells_in(tab, ".shading") == "7,0 8,0 7,1 8,1 7,2 8,2 7,3 8,3"
  pin = css(".pin:not(.faded) circle")
  expect tab.attribute(pin, "cx") == "90" and tab.attribute(pin, "cy") == "30"
  tab.hover(css("h1"))
  expect cells_in(tab, ".would-settle") == ""
  expect verdict(tab) == "16 cells undecided" and tab.is_disabled("Undo")
}

test "a preview ends if the keyboard leaves the screen while the mouse is on a suggestion" {
  tab = open_tab("/")
  wait(1s)
  tab.hover(first_offer)
  tab.press_in(role(:tab, "Print"), "enter")
  tab.click("Paint")
  expect cells_in(tab, ".would-settle") == ""
}

test "once nothing points at a suggestion, just the undecided cells are shaded" {
  tab = open_tab("/")
  undecided = cells_in(tab, ".shading")
  wait(1s)
  if each(true, false) { tab.hover(first_offer) } else { tab.focus(first_offer) }
  expect cells_in(tab, ".shading") != undecided

  // Each of these takes the suggestion away without moving the mouse, and then brings it back.
  paint_again = (role(:tab, "Paint"), "enter")
  (away, back) = each(
    ((role(:tab, "Watch it solve"), "enter"), paint_again),
    ((role(:tab, "Try it"), "enter"), paint_again),
    ((role(:button, "Pictures"), "enter"), (role(:button, "Close"), "enter")),
    ((css(".surface"), "d"), (css(".surface"), "ctrl+z")),
  )
  tab.press_in(away.0, away.1)
  tab.hover(if tab.is_visible(role(:dialog)) { role(:button, "Close") } else { css("h1") })
  tab.press_in(back.0, back.1)
  wait(1s)
  expect cells_in(tab, ".shading") == undecided and cells_in(tab, ".would-settle") == ""
}

test "suggestions go as soon as the picture changes" {
  tab = open_tab("/")
  wait(1s)
  drag(tab, [(3, 0)])
  expect tab.count(css(".offer, .pin")) == 0 and tab.is_visible("Trying every cell…")
  expect offers(tab)[0].ends_with("Settles all")
}

test "a suggestion can be undone" {
  tab = open_tab("/")
  before = offers(tab)
  tab.click(first_offer)
  expect row_clues(tab).starts_with("1 1 | 2 1 |")
  tab.click("Undo")
  expect offers(tab) == before
}

test "a double click on a suggestion makes just one change" {
  tab = open_tab("/")
  wait(1s)
  tab.double_click(first_offer)
  expect verdict(tab) == "8 cells undecided"
}

test "a filled cell is offered for erasing" {
  tab = open_with("#. .#")
  expect offers(tab)[0] == "1 Erase row 1, column 1 Settles all"
  tab.click("1 Erase row 1, column 1 Settles all")
  expect row_clues(tab) == "0 | 1"
}

test "the page says so when no single change helps" {
  tab = open_with("#...#... .#...#.. ..#...#. ...#...# ".repeat(2))
  expect offers(tab).is_empty() and tab.has_text(css(".suggestions"), "No single cell helps")
}

// The rules' own tests run as native code, and this one runs the JavaScript that's shipped.
test "the shading, the rounds and the offers for the largest picture agree with the model" {
  set_time_limit(2m)
  picture = blotchy(25, 25, 5)
  working = solve_by_layouts(Design(picture))
  cells = List.filled_by(625, at => Cell { x: at % 25, y: at / 25 })
  open = cells.filter(cell => working.known[cell.y][cell.x] == :undecided)
  helpful = cells
    .map(cell => (solve_by_layouts(Design(flipped(picture, cell))).undecided(), cell))
    .filter(((left, _)) => left < open.size)

  tab = open_with(to_text(picture).join(" "))
  expect cells_in(tab, ".shading") == open.map(cell => "{cell.x},{cell.y}").join(" ")
  expect tab.is_visible("{625 - open.size} of 625 cells settled in {working.rounds.size} rounds")
  shown = offers(tab)
  expect shown.size == 5 and tab.is_visible("The best 5 of {helpful.size}.")
  least = helpful.map(((left, _)) => left).sorted()
  for at, offer in shown {
    expect helpful.any(
      ((left, cell)) => left == least[at] and offer.ends_with(" {cell.name()} Leaves {left}")
    )
  }
}

const arch = ".###. #...# #...#"
const lamp = "#.....# ..###.. #.....# ...#... .#####."
const crab = ".#...#. ##...## #.....# ..#.... ...#..."

fn open_mirrored(picture: Str) -> BrowserTab {
  tab = open_with(picture)
  tab.click("Mirror")
  tab
}

// The whole label of the one offer that names this change.
fn offer_of(tab: BrowserTab, change: Str) -> Text {
  [offer] = offers(tab).filter(offer => offer.contains(" {change} ")) else {
    panic("{change} isn't listed just once")
  }

  offer
}

// The cells that have this offer's number on them, as "x,y".
fn pinned(tab: BrowserTab, offer: Str) -> List<Text> {
  var cells = List<Text>()
  for at, number in tab.texts(css(".pin")) {
    if not offer.starts_with("{number} ") { continue }
    pin = css(".pin:nth-child({at + 1} of .pin) text")
    place = ["x", "y"].map(axis => tab.attribute(pin, axis)?.to_int() else panic("it has no place"))
    cells.push("{place[0] / cell_size},{place[1] / cell_size}")
  }

  cells
}

fn is_ready_in(tab: BrowserTab, rounds: Str) -> Bool {
  verdict(tab) == "Ready to print" and tab.is_visible("{rounds} of reasoning")
}

test "with Mirror on, a pair is listed once, numbered on both cells, and is one Undo step" {
  tab = open_mirrored(arch)
  expect verdict(tab) == "8 cells undecided"
  offer = offer_of(tab, "Fill row 1, columns 1 and 5")
  expect pinned(tab, offer) == ["0,0", "4,0"]
  tab.click(offer)
  expect saved_picture(tab) == picture_of("##### #...# #...#") and is_ready_in(tab, "1 round")
  tab.click("Undo")
  expect saved_picture(tab) == picture_of(arch) and tab.is_disabled("Undo")
  tab.click("Redo")
  expect saved_picture(tab) == picture_of("##### #...# #...#")
}

test "with Mirror on, a cell in the middle column changes alone" {
  tab = open_mirrored(arch)
  offer = offer_of(tab, "Fill row 3, column 3")
  expect pinned(tab, offer) == ["2,2"]
  tab.click(offer)
  expect saved_picture(tab) == picture_of(".###. #...# #.#.#") and is_ready_in(tab, "2 rounds")
}

test "with Mirror on, a pair is erased together" {
  tab = open_mirrored(lamp)
  expect verdict(tab) == "24 cells undecided"
  tab.click(offer_of(tab, "Erase row 5, columns 2 and 6"))
  expect saved_picture(tab) == picture_of("#.....# ..###.. #.....# ...#... ..###..")
  expect is_ready_in(tab, "2 rounds")
}

test "with Mirror on, a given stays given, and its partner doesn't become one" {
  tab = open_with(lamp)
  tab.click("Give")
  drag(tab, [(0, 1)])
  expect verdict(tab) == "23 cells undecided" and givens_on(tab) == ("", "0,1")
  tab.click("Mirror")
  expect becomes_true(20s, () => tab.count(css(".offer")) > 0)
  tab.click(offer_of(tab, "Fill row 2, columns 1 and 7"))
  expect saved_picture(tab) == picture_of("#.....# #.###.# #.....# ...#... .#####.")
  expect is_ready_in(tab, "2 rounds") and givens_on(tab) == ("0,1", "")
  tab.click("Print")
  expect cells_in(tab, ".preview .puzzle-sheet .ink") == "0,1"
  expect cells_in(tab, ".preview .puzzle-sheet .dots") == ""
}

test "with Mirror on, a cell whose opposite is already blank is erased alone" {
  tab = open_mirrored(crab)
  expect verdict(tab) == "24 cells undecided"
  offer = offers(tab)[0]
  expect offer == "1 Erase row 4, column 3 Leaves 8" and pinned(tab, offer) == ["2,3"]
  tab.click(offer)
  expect saved_picture(tab) == picture_of(".#...#. ##...## #.....# ....... ...#...")
  expect verdict(tab) == "8 cells undecided"
}

test "the list follows Mirror, which changes no cell, and Plain view hides a pair's numbers" {
  tab = open_mirrored(arch)
  tab.click("Plain view")
  _ = offer_of(tab, "Fill row 1, columns 1 and 5")
  expect tab.count(css(".pin")) == 0
  tab.click("Mirror")
  expect offers(tab)[..2]
    == ["1 Fill row 1, column 1 Settles all", "2 Fill row 1, column 5 Settles all"]
  expect saved_picture(tab) == picture_of(arch) and tab.is_disabled("Undo")
  tab.click(first_offer)
  expect saved_picture(tab) == picture_of("####. #...# #...#") and is_ready_in(tab, "2 rounds")
}

test "switching Mirror takes the old list, numbers and preview away at once" {
  tab = if each(true, false) { open_mirrored(arch) } else { open_with(arch) }
  before = offers(tab)
  tab.focus(first_offer)
  tab.press("m")
  expect tab.count(css(".offer, .pin")) == 0 and cells_in(tab, ".would-settle") == ""
  expect not offers(tab).is_empty() and offers(tab) != before
  tab.press("m")
  expect offers(tab) == before and tab.is_disabled("Undo")
}

test "the snowman stays even, and a pair's preview and count are what taking it leaves" {
  tab = open_mirrored(to_text(snowman).join(" "))
  offer = offers(tab)[0]
  expect offer.contains(" and ")
  tab.hover(first_offer)
  previewed = cells_in(tab, ".shading")
  expect tab.texts(css(".pin:not(.faded)")) == ["1", "1"]
  tab.click(first_offer)
  tab.hover(css("h1"))
  after = saved_picture(tab)
  left = solve_by_layouts(Design(after)).undecided()
  expect after != snowman and after.rows.all(row => row == row.reversed())
  expect cells_in(tab, ".shading") == previewed
  expect offer.ends_with(if left == 0 { "Settles all" } else { "Leaves {left}" })
}

test "a pair is offered where it helps, even if no cell helps alone" {
  tab = open_with("#......# .#....#. ..#..#.. ...##... ".repeat(3))
  expect offers(tab).is_empty() and tab.has_text(css(".suggestions"), "No single cell helps here.")
  tab.click("Mirror")
  expect offers(tab).size == 5 and tab.is_visible("The best 5 of 12.")
}

test "when nothing helps with Mirror on, the page doesn't speak for Mirror off" {
  tab = open_mirrored("#...#... .#...#.. ..#...#. ...#...# ".repeat(2))
  expect offers(tab).is_empty() and tab.has_text(css(".suggestions"), "while Mirror is on")
}
