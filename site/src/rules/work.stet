// What a backup keeps of a picture, which leaves out its id and its history.
import ./design { Design }
import ./picture { to_text }

pub data Work { name: Text, design: Design }

pub data SavedWork { name: Text, rows: List<Text>, givens: List<Text>? }

pub Work is StandIn {
  is_lossless = true

  fn stand_in(self) -> SavedWork {
    SavedWork { name: @name, rows: to_text(@design.picture), givens: @design.givens_text() }
  }

  fn from_stand_in(take saved: SavedWork) -> Work? {
    Work { name: saved.name, design: try Design.parse(saved.rows, saved.givens) }
  }
}
