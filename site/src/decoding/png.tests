// Reads the kind of PNG that a canvas writes, which has four bytes to a pixel.
import test_tabs { TestColor }
import ./inflate { inflate }

// Each row of `bytes` starts with one byte that isn't part of a pixel.
pub type Picture { pub readonly width: Int, pub readonly height: Int, bytes: List<u8> }

pub fn Picture.new(file: [u8]) -> Picture {
  (width, height) = (number_at(file, 16), number_at(file, 20))
  if file[24..29] != [8, 6, 0, 0, 0] { panic("this isn't plain RGBA") }
  var packed = List<u8>(), at = 8
  while at < file.size {
    size = number_at(file, at)
    if file[at + 4..at + 8] == "IDAT".bytes { packed.extend(file[at + 8..at + 8 + size]) }
    at += size + 12
  }

  // The first two bytes are zlib's header.
  var bytes = inflate(packed[2..])
  for row in 0..height { unfilter(edit bytes, row, 1 + 4 * width) }
  Picture { width, height, bytes }
}

fn number_at(file: [u8], at: Int) -> Int { Int(file.be32(at) else panic("the file is cut short")) }

// A byte is saved as its difference from a guess, which is made from its neighbors.
fn unfilter(edit bytes: List<u8>, row: Int, stride: Int) {
  start = row * stride
  filter = bytes[start]
  for at in start + 1..start + stride {
    left = if at > start + 4 { Int(bytes[at - 4]) } else { 0 }
    above = if row > 0 { Int(bytes[at - stride]) } else { 0 }
    guess = match filter {
      0 => 0
      1 => left
      2 => above
      3 => (left + above) / 2
      else =>
        paeth(left, above, if row > 0 and at > start + 4 { Int(bytes[at - stride - 4]) } else { 0 })
    }

    bytes[at] = u8.wrap(Int(bytes[at]) + guess)
  }
}

fn paeth(left: Int, above: Int, corner: Int) -> Int {
  slope = left + above - corner
  (to_left, to_above, to_corner) =
    ((slope - left).abs(), (slope - above).abs(), (slope - corner).abs())
  if to_left <= min(to_above, to_corner) {
    left
  } else if to_above <= to_corner {
    above
  } else {
    corner
  }
}

pub fn Picture.color_at(self, x: Int, y: Int) -> TestColor {
  at = y * (1 + 4 * @width) + 1 + 4 * x
  TestColor { r: @bytes[at], g: @bytes[at + 1], b: @bytes[at + 2], a: @bytes[at + 3] }
}
