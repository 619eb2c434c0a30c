// A picture in a fifth of the room that its rows take, since each is saved with many earlier
// states.
import codec

import ./design { Design }
import ./grid { Cell, Grid, Side }
import ./picture { Picture }

// It's the base64 of a byte for the width, one for the height, and then a bit for each cell. If
// there are givens, their mask follows in the same way.
pub type Snapshot = Text

const header_bytes = 2
const row_bytes = 4

pub fn packed(design: Design) -> Snapshot {
  claim unpacked(result) == design

  header: List<u8> = [u8(design.picture.width), u8(design.picture.height)]
  givens = if design.givens is some(mask) { to_bits(mask) } else { [] }
  codec.base64(header + to_bits(design.picture) + givens)
}

fn to_bits(picture: Picture) -> List<u8> {
  claim from_bits(result, picture.width, picture.height) == picture

  List.filled_by(
    picture.height * row_bytes,
    at => eight_cells(picture, at % row_bytes * 8, at / row_bytes),
  )
}

spec fn is_filled(picture: Picture, x: Int, y: Int) -> Bool {
  0 <= x < picture.width and 0 <= y < picture.height and picture.rows[y][x]
}

fn eight_cells(picture: Picture, left: Int, y: Int) -> u8 {
  claim every at in 0..8 { has_bit(result, at) == is_filled(picture, left + at, y) }

  var bits: u8 = 0
  for bit in 0..8 {
    invariant every at in 0..8 {
      has_bit(bits, at) == (at < bit and is_filled(picture, left + at, y))
    }

    cell = Cell { x: left + bit, y }
    if picture.has(cell) and picture.at(cell) { bits |= 1 << bit }
  }

  bits
}

pub fn unpacked(snapshot: Str) -> Design? {
  bytes = try codec.from_base64(snapshot)
  width = try Side.of(try bytes.get(0))
  height = try Side.of(try bytes.get(1))
  end = header_bytes + height * row_bytes
  if bytes.size < end { return none }
  picture = try from_bits(bytes[header_bytes..end], width, height)
  if bytes.size == end { return Design(picture) }
  Design.of(picture, try from_bits(bytes[end..], width, height))
}

fn from_bits(cells: [u8], width: Side, height: Side) -> Picture? {
  if cells.size != height * row_bytes { return none }
  Grid.filled_by(width, height, (x, y) => has_bit(cells[y * row_bytes + x / 8], x % 8))
}

fn has_bit(bits: u8, bit: Int) -> Bool { (bits >> bit) & 1 == 1 }
