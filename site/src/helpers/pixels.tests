// Reading back what was painted, from a canvas or a saved picture.
import gzip
import test_tabs { BrowserTab }
import ../rules/space { Spot }

pub type Rgb = (Int, Int, Int)

pub type Picture { pub readonly width: Int, pub readonly height: Int, depth: Int, bytes: List<u8> }

pub fn Picture.at(self, x: F64, y: F64) -> Rgb {
  start =
    y.to_int_clamped(0, @height) * (@width * @depth + 1) + 1 + x.to_int_clamped(0, @width) * @depth
  (Int(@bytes[start]), Int(@bytes[start + 1]), Int(@bytes[start + 2]))
}

// Reads the kind of PNG that a canvas saves, which has 8 bits for each channel.
pub fn read_png(file: [u8]) -> Picture {
  var packed = List<u8>(), at = 8
  while at < file.size {
    size = number_at(file, at)
    if file[at + 4..at + 8] == "IDAT".bytes { packed.extend(file[at + 8..at + 8 + size]) }
    at += size + 12
  }

  (width, height) = (number_at(file, 16), number_at(file, 20))
  depth = if file[25] == 6 { 4 } else { 3 }
  var bytes = gzip.decompress(packed, format: :zlib) catch e { panic("the PNG is damaged") }
  for row in 0..height { unfilter(edit bytes, row, width * depth + 1, depth) }
  Picture { width, height, depth, bytes }
}

fn number_at(file: [u8], at: Int) -> Int { Int(file.be32(at) else panic("the PNG is cut short")) }

// A row's first byte says how the rest were guessed from their neighbors.
fn unfilter(edit bytes: [u8], row: Int, row_size: Int, depth: Int) {
  start = row * row_size
  for at in start + 1..start + row_size {
    has_left = at - depth > start
    left = if has_left { Int(bytes[at - depth]) } else { 0 }
    up = if row > 0 { Int(bytes[at - row_size]) } else { 0 }
    corner = if has_left and row > 0 { Int(bytes[at - row_size - depth]) } else { 0 }
    guess = match bytes[start] {
      0 => 0
      1 => left
      2 => up
      3 => (left + up) / 2
      else => [left, up, corner].min_by(it => (left + up - corner - it).abs()) else 0
    }

    bytes[at] = u8.wrap(Int(bytes[at]) + guess)
  }
}

pub fn rgb_at(tab: BrowserTab, canvas: Str, at: Spot) -> Rgb {
  pixel = tab.color_at(canvas, at.x, at.y)
  (pixel.r, pixel.g, pixel.b)
}
