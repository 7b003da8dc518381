// Writes many pixels of a line at once.

import ./pixel { Format, Pixel, Position }

// Gives one color to the columns from `start` up to, but not including, `end`.
pub simd fn paint(edit line: [u8], format: Format, start: Position, end: Position, pixel: Pixel) {
  require start <= end, end * format.pixel_size <= line.size
  proved require format.has_pixel(pixel)

  // With the format fixed in each loop, the compiler can vectorize it.
  match format {
    :rgb565 => for x in start..end { Format.rgb565.store(edit line, x, pixel) }
    :rgb888 => for x in start..end { Format.rgb888.store(edit line, x, pixel) }
    :xrgb8888 => for x in start..end { Format.xrgb8888.store(edit line, x, pixel) }
  }
}
