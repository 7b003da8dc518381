// Writes many pixels of a line at once.

import ./pixel { Format, Length, Pixel, Position }

// Whether `after` is `before` with one run of columns painted.
pub spec fn is_painted(
  format: Format,
  before: [u8],
  after: [u8],
  start: Int,
  end: Int,
  pixel: Int,
) -> Bool {
  every x in 0..0x8000_0000 {
    format.pixel_at(after, x) == if start <= x < end { pixel } else { format.pixel_at(before, x) }
  }
}

// Gives one color to the columns from `start` up to, but not including, `end`.
pub simd fn paint(edit line: [u8], format: Format, start: Position, end: Position, pixel: Pixel) {
  require start <= end, end * format.pixel_size <= line.size
  proved require format.has_pixel(pixel)
  claim is_painted(format, old line, line, start, end, pixel)

  // With the format fixed in each loop, the compiler can vectorize it.
  match format {
    :rgb565 => for x in start..end { Format.rgb565.store(edit line, x, pixel) }
    :rgb888 => for x in start..end { Format.rgb888.store(edit line, x, pixel) }
    :xrgb8888 => for x in start..end { Format.xrgb8888.store(edit line, x, pixel) }
  }
}

// Repeats the line's first `period` pixels to its end. Each copy doubles the part that's done, so a
// short period costs little more than a long one.
pub fn repeat(edit line: [u8], format: Format, width: Length, period: Length) {
  require line.size == width * format.pixel_size
  claim every x in 0..width {
    format.pixel_at(line, x) == format.pixel_at(old line, x % period)
  }

  var done: Length = period
  while done < width {
    // The part that's done is a whole number of periods, so a copy of it carries on in step.
    invariant done >= width or done % period == 0
    invariant every x in 0..min(done, width) {
      format.pixel_at(line, x) == format.pixel_at(old line, x % period)
    }

    decreases width - done

    spec before = line
    count = min(done, width - done)
    line.copy_items(0, done * format.pixel_size, count * format.pixel_size)
    prove every x in 0..done + count {
      format.pixel_at(line, x) == format.pixel_at(before, if x < done { x } else { x - done })
    }

    done += count
  }
}
