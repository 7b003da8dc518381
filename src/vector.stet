// The 64 bytes of a line that vector code works on at once.

import ./pixel { Format, Pixel }

pub const vector_size = 64
pub const lanes = vector_size / 2

// A vector's bytes, as little-endian words.
pub type Vector = [u16; lanes]

pub spec fn byte_of(vector: Vector, at: Int) -> Int {
  require 0 <= at < vector_size

  if at % 2 == 0 { vector[at / 2] % 0x100 } else { vector[at / 2] / 0x100 }
}

// How many bytes ahead of its stores a loop asks for the line to be fetched.
pub const prefetch_distance = 512

// Returns one of the first three vectors of a line that has only this pixel. After those they
// repeat.
pub inline fn solid_vector(format: Format, pixel: Pixel, number: Size = 0) -> Vector {
  require number < 3
  claim if format.has_pixel(pixel) {
    every i in 0..vector_size {
      byte_of(result, i) == format.byte_at(pixel, number * vector_size + i)
    }
  }

  (low, high) = (u16.wrap(pixel), u16.wrap(pixel >> 16))
  var vector: Vector = [low; lanes]
  match format {
    :rgb565 => {}
    :rgb888 => {
      two_pixels = [low, high | (low <<% 8), u16.wrap(pixel >> 8)]
      prove if format.has_pixel(pixel) {
        two_pixels[0] % 0x100 == pixel % 0x100
          and two_pixels[0] / 0x100 == pixel / 0x100 % 0x100
          and two_pixels[1] % 0x100 == pixel / 0x1_0000 % 0x100
          and two_pixels[1] / 0x100 == pixel % 0x100
          and two_pixels[2] % 0x100 == pixel / 0x100 % 0x100
          and two_pixels[2] / 0x100 == pixel / 0x1_0000 % 0x100
      } by bits

      for k in 0..lanes { vector[k] = two_pixels[(number * lanes + k) % 3] }
    }
    :xrgb8888 => for k in 0..lanes { vector[k] = [low, high][k % 2] }
  }

  vector
}

pub inline fn store_vector(edit line: [u8], at: Size, vector: Vector) {
  require at + vector_size <= line.size
  claim every i in 0..line.size {
    line[i] == if at <= i < at + vector_size { byte_of(vector, i - at) } else { (old line)[i] }
  }

  for k in 0..lanes { line.store_le16(at + 2 * k, vector[k]) }
}
