// Helpers for page tests, which read a board back from what's drawn.
import test_tabs { BrowserTab, css }

import ./rules/drawing { cell_size }

// The cells that a path covers, as "x,y" in the order that they're drawn.
pub fn cells_in(tab: BrowserTab, selector: Str) -> Text {
  path = tab.attribute(css(selector), "d") else panic("that isn't a path")
  path.split('M')
    .list()
    .filter_map(shape => {
      [x, y, ..] = shape.words().list() else return none
      "{(try x.to_int()) / cell_size},{(try y.to_int()) / cell_size}"
    })
    .join(" ")
}

pub fn row_clues(tab: BrowserTab, board: Str = ".desk") -> Text {
  tab.texts(css("{board} .row-clue")).join(" | ")
}

pub fn column_clues(tab: BrowserTab, board: Str = ".desk") -> Text {
  tab.texts(css("{board} .column-clue")).join(" | ")
}

pub fn verdict(tab: BrowserTab) -> Text { tab.texts(css(".verdict h2")).join("") }
