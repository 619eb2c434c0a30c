// Helpers for page tests, which draw on a board and read it back.
import json
import test_tabs { BrowserTab, css, open_tab, role }

import ./rules/design { Design }
import ./rules/drawing { cell_size, middle }
import ./rules/helpers as rule_helpers { giving }
import ./rules/picture { Picture }
import ./rules/samples
import ./rules/shelf { Shelf }

pub const full_warning = "Your changes couldn't be saved on this device."

// The largest picture, with the longest clues.
const odd_row = "#.".repeat(12) + "# "
pub const checkerboard = (odd_row + ".#".repeat(12) + ". ").repeat(12) + odd_row

pub fn given_teacup() -> Design { giving(samples.teacup, [(4, 0), (7, 0)]) }

// Replaces the saved text, as another tab would.
pub fn store_text(tab: BrowserTab, text: Str?, is_heard: Bool = true) {
  tab.store(:unsent, "shelf", text, is_heard: is_heard)
}

pub fn reload_with(tab: BrowserTab, text: Str) {
  store_text(tab, text)
  tab.reload()
}

// These four open the page with something saved.
pub fn open_text(text: Str) -> BrowserTab {
  tab = open_tab("/")
  reload_with(tab, text)
  tab
}

pub fn open_shelf(shelf: Shelf) -> BrowserTab { open_text(json.encode(shelf)) }

pub fn open_design(design: Design) -> BrowserTab { open_shelf(Shelf("Time for tea", design)) }

// Spaces separate the picture's rows. The text has just the fields that it needs.
pub fn open_with(picture: Str) -> BrowserTab {
  rows = json.encode(picture.words().list().map(row => Text(row)))
  open_text(`{"next_id":1,"entries":[{"id":0,"name":"Test card","rows":` + rows + "}]}")
}

pub fn saved_text(tab: BrowserTab) -> Text {
  tab.stored(:unsent, "shelf") else panic("nothing is saved")
}

pub fn saved_shelf(tab: BrowserTab) -> Shelf { json.decode<Shelf>(saved_text(tab)) }

// The open picture, as it would come back after a reload.
pub fn saved_design(tab: BrowserTab) -> Design { saved_shelf(tab).entries[0].design }

pub fn saved_picture(tab: BrowserTab) -> Picture { saved_design(tab).picture }

// The cells that a path covers, as "x,y" in the order that they're drawn.
pub fn cells_in(tab: BrowserTab, selector: Str) -> Text {
  path = tab.attribute(css(selector), "d") else panic("that isn't a path")
  path.split('M')
    .list()
    .filter_map(shape => {
      [x, y, ..] = shape.words().list() else return none
      "{(try x.to_int()) / cell_size},{(try y.to_int()) / cell_size}"
    })
    .join(" ")
}

// The filled cells of the board that can be drawn on.
pub fn ink(tab: BrowserTab) -> Text { cells_in(tab, ".surface .ink") }

pub fn count_filled(tab: BrowserTab) -> Int { ink(tab).words().list().size }

// The solid givens, and then the dots.
pub fn givens_on(tab: BrowserTab, board: Str = ".desk") -> (Text, Text) {
  (cells_in(tab, "{board} .given-ink"), cells_in(tab, "{board} .given-dots"))
}

pub fn row_clues(tab: BrowserTab, board: Str = ".desk") -> Text {
  tab.texts(css("{board} .row-clue")).join(" | ")
}

pub fn column_clues(tab: BrowserTab, board: Str = ".desk") -> Text {
  tab.texts(css("{board} .column-clue")).join(" | ")
}

pub fn verdict(tab: BrowserTab) -> Text { tab.texts(css(".verdict h2")).join("") }

// What Try it says of a try.
pub fn progress(tab: BrowserTab) -> Text { tab.texts(css(".attempt-progress h2")).join("") }

pub fn point_at(tab: BrowserTab, x: Int, y: Int) {
  tab.point_at(css(".surface"), F64(middle(x)), F64(middle(y)))
}

// Presses on the first cell, and drags through the others.
pub fn drag(tab: BrowserTab, cells: [(Int, Int)]) {
  for at, (x, y) in cells {
    point_at(tab, x, y)
    if at == 0 { tab.pointer_down() }
  }

  tab.pointer_up()
}

// Runs a command from "More tools", such as "Invert".
pub fn run_from_menu(tab: BrowserTab, label: Str) {
  tab.click("More tools")
  tab.click(label)
}

pub fn set_width(tab: BrowserTab, width: Int) { tab.type(role(:field, "Width"), "{width}") }

pub fn set_height(tab: BrowserTab, height: Int) { tab.type(role(:field, "Height"), "{height}") }

pub fn start_blank(tab: BrowserTab, width: Int, height: Int) {
  set_width(tab, width)
  set_height(tab, height)
  run_from_menu(tab, "Clear")
}

// The names that Pictures lists as someone's own.
pub fn own_names(tab: BrowserTab) -> List<Text> {
  tab.click("Pictures")
  names = tab.texts(css(".own .name"))
  tab.click("Close")
  names
}

// Presses a button in Pictures that closes it, such as "Start from Night owl".
pub fn pick(tab: BrowserTab, label: Str) {
  tab.click("Pictures")
  tab.click(label)
}

// Deletes a picture in Pictures, says yes to the question, and closes Pictures again.
pub fn delete(tab: BrowserTab, name: Str) {
  for label in ["Pictures", "Delete {name}", "Delete", "Close"] { tab.click(label) }
}
