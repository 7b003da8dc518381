// Writes many pixels of a line at once.

import ./pixel { Format, Length, Pixel, Position }

// Gives one color to the columns from `start` up to, but not including, `end`.
pub simd fn paint(edit line: [u8], format: Format, start: Position, end: Position, pixel: Pixel) {
  require start <= end, end * format.pixel_size <= line.size
  proved require format.has_pixel(pixel)

  // With the format fixed in each loop, the compiler can vectorize it.
  match format {
    :rgb565 => for x in start..end { Format.rgb565.store(edit line, x, pixel) }
    :rgb888 => for x in start..end { Format.rgb888.store(edit line, x, pixel) }
    :xrgb8888 => for x in start..end { Format.xrgb8888.store(edit line, x, pixel) }
  }
}

// Repeats the line's first `period` pixels to its end. Each copy doubles the part that's done, so a
// short period costs little more than a long one.
pub fn repeat(edit line: [u8], format: Format, width: Length, period: Length) {
  require line.size == width * format.pixel_size

  var done: Length = period
  while done < width {
    count = min(done, width - done)
    line.copy_items(0, done * format.pixel_size, count * format.pixel_size)
    done += count
  }
}
