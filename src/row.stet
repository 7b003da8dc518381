// One vector's worth of a line.

import ./pixel { Format, Pixel }

pub const vector_size = 64
pub const lanes = vector_size / 2

// A vector's bytes, as little-endian words.
pub type Row = [u16; lanes]

pub spec fn byte_of(row: Row, at: Int) -> Int {
  require 0 <= at < vector_size

  if at % 2 == 0 { row[at / 2] % 0x100 } else { row[at / 2] / 0x100 }
}

// How many bytes ahead of its stores a loop asks for the line to be fetched.
pub const prefetch_distance = 512

// Returns one of the first three rows of a line that has only this pixel. After those they repeat.
pub inline fn row_of(format: Format, pixel: Pixel, number: Size = 0) -> Row {
  require number < 3
  claim if format.has_pixel(pixel) {
    every i in 0..vector_size {
      byte_of(result, i) == format.byte_at(pixel, number * vector_size + i)
    }
  }

  (low, high) = (u16.wrap(pixel), u16.wrap(pixel >> 16))
  var row: Row = [low; lanes]
  match format {
    :rgb565 => {}
    :rgb888 => {
      two_pixels = [low, high | (low <<% 8), u16.wrap(pixel >> 8)]
      prove if format.has_pixel(pixel) {
        two_pixels[0] % 0x100 == pixel % 0x100
          and two_pixels[0] / 0x100 == pixel / 0x100 % 0x100
          and two_pixels[1] % 0x100 == pixel / 0x1_0000 % 0x100
          and two_pixels[1] / 0x100 == pixel % 0x100
          and two_pixels[2] % 0x100 == pixel / 0x100 % 0x100
          and two_pixels[2] / 0x100 == pixel / 0x1_0000 % 0x100
      } by bits

      for k in 0..lanes { row[k] = two_pixels[(number * lanes + k) % 3] }
    }
    :xrgb8888 => for k in 0..lanes { row[k] = [low, high][k % 2] }
  }

  row
}

pub inline fn store_row(edit line: [u8], at: Size, row: Row) {
  require at + vector_size <= line.size
  claim every i in 0..line.size {
    line[i] == if at <= i < at + vector_size { byte_of(row, i - at) } else { (old line)[i] }
  }

  for k in 0..lanes { line.store_le16(at + 2 * k, row[k]) }
}
