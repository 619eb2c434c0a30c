// Reads the pixels of the PNGs that Chromium writes, since this copy of Stet has no png library.
import gzip

pub const white: u8 = 255
pub const black: u8 = 0

// A figure is all grays, so one number is enough for a pixel.
pub data Bitmap { width: Int, height: Int, grays: List<u8> }

pub fn Bitmap.at(self, x: Int, y: Int) -> u8 { @grays[y * @width + x] }

pub fn Bitmap.is_all(self, gray: u8) -> Bool { @grays.all(other => other == gray) }

pub fn Bitmap.cropped(self, left: Int, top: Int, width: Int, height: Int) -> Bitmap {
  grays = List.filled_by(width * height, at => @at(left + at % width, top + at / width))
  Bitmap { width, height, grays }
}

pub fn Bitmap.row(self, y: Int) -> Bitmap { @cropped(0, y, @width, 1) }

pub fn Bitmap.column(self, x: Int) -> Bitmap { @cropped(x, 0, 1, @height) }

// Each pixel has a byte for red, green, blue and alpha.
const pixel_size = 4

pub fn from_png(png: [u8]) -> Bitmap {
  header = chunks_named(png, "IHDR")
  if header[8..] != [8, 6, 0, 0, 0] { panic("only plain 8-bit RGBA is read") }
  (width, height) = (number_at(header, 0), number_at(header, 4))

  var grays = List<u8>(), above = List.filled(width * pixel_size, u8(0))
  for line in gzip.decompress(chunks_named(png, "IDAT"), format: :zlib).chunks(1 + above.size) {
    above = unfiltered(line[0], line[1..], above)
    for at in 0..above.size by pixel_size {
      if not (above[at] == above[at + 1] == above[at + 2] and above[at + 3] == 255) {
        panic("a pixel isn't a solid gray")
      }

      grays.push(above[at])
    }
  }

  Bitmap { width, height, grays }
}

fn number_at(bytes: [u8], at: Int) -> Int { Int(bytes.be32(at) else panic("the PNG is cut short")) }

// After an 8-byte signature, each chunk has its size, its name, its contents and a checksum.
fn chunks_named(png: [u8], name: Str) -> List<u8> {
  var contents = List<u8>(), at = 8
  while at < png.size {
    size = number_at(png, at)
    if png[at + 4..at + 8] == name.bytes { contents.extend(png[at + 8..at + 8 + size]) }
    at += size + 12
  }

  contents
}

// A line is stored as its differences from a guess, which `filter` makes from each byte's
// neighbors.
fn unfiltered(filter: u8, differences: [u8], above: [u8]) -> List<u8> {
  var line = List<u8>()
  for at, difference in differences {
    up = Int(above[at])
    left = if at < pixel_size { 0 } else { Int(line[at - pixel_size]) }
    corner = if at < pixel_size { 0 } else { Int(above[at - pixel_size]) }
    guess = match filter {
      0 => 0
      1 => left
      2 => up
      3 => (left + up) / 2
      else => nearer(left + up - corner, nearer(left + up - corner, left, up), corner)
    }

    line.push(u8.wrap(guess + difference))
  }

  line
}

fn nearer(target: Int, first: Int, second: Int) -> Int {
  if (target - first).abs() <= (target - second).abs() { first } else { second }
}
