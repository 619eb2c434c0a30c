// Helpers for page tests that do the same thing with the mouse, a finger or the keys.
import test_tabs { BrowserTab, css }

import ../rules/drawing { middle }

pub type Hand = mouse | finger | keys

// On a board, a point is in the drawing's own units. Elsewhere it's in pixels from the target's
// corner.
pub data Spot { target: Text, x: F64, y: F64 }

pub fn on_cell(x: Int, y: Int) -> Spot {
  Spot { target: css(".surface"), x: F64(middle(x)), y: F64(middle(y)) }
}

// The keys press wherever the cursor is.
pub fn press(tab: BrowserTab, hand: Hand, spot: Spot) {
  match hand {
    :mouse => {
      tab.point_at(spot.target, spot.x, spot.y)
      tab.pointer_down()
    }
    :finger => tab.finger_down(spot.target, spot.x, spot.y)
    :keys => tab.key_down("space")
  }
}

pub fn slide(tab: BrowserTab, hand: Hand, spot: Spot) {
  match hand {
    :mouse => tab.point_at(spot.target, spot.x, spot.y)
    :finger => tab.finger_move(spot.target, spot.x, spot.y)
    :keys => panic("the keys move by the arrows, a cell at a time")
  }
}

pub fn lift(tab: BrowserTab, hand: Hand) {
  match hand {
    :mouse => tab.pointer_up()
    :finger => tab.finger_up()
    :keys => tab.key_up("space")
  }
}
