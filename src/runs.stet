// Writes many pixels of a line at once.

import ./pixel { Format, Length, Pixel, Position }
import ./vector { prefetch_distance, solid_vector, store_vector, vector_size }

// Two lines of this many bytes crowd the fastest cache, so it pays to fetch ahead of the stores.
const min_prefetch_size = 20_000

// Whether `after` is `before` with one run of columns painted.
pub spec fn is_painted(
  format: Format,
  before: [u8],
  after: [u8],
  start: Int,
  end: Int,
  pixel: Int,
) -> Bool {
  every x in 0..0x8000_0000 {
    format.pixel_at(after, x) == if start <= x < end { pixel } else { format.pixel_at(before, x) }
  }
}

// The same, for the bytes from `from` up to `to`.
spec fn has_bytes(
  format: Format,
  before: [u8],
  after: [u8],
  from: Int,
  to: Int,
  pixel: Int,
) -> Bool {
  after.size == before.size and every i in 0..after.size {
    after[i] == if from <= i < to { format.byte_at(pixel, i) } else { before[i] }
  }
}

proof fn bytes_paint_pixels(
  format: Format,
  before: [u8],
  after: [u8],
  start: Position,
  end: Position,
  pixel: Pixel,
) {
  require format.has_pixel(pixel), end * format.pixel_size <= after.size
  require has_bytes(
    format,
    before,
    after,
    start * format.pixel_size,
    end * format.pixel_size,
    pixel,
  )
  claim is_painted(format, before, after, start, end, pixel)
}

// The version to read, which also paints the runs that are shorter than a vector. Marking it `simd`
// keeps it from being inlined at every call.
simd fn plain_paint(edit line: [u8], format: Format, start: Position, end: Position, pixel: Pixel) {
  require start <= end, end * format.pixel_size <= line.size
  proved require format.has_pixel(pixel)
  claim is_painted(format, old line, line, start, end, pixel)

  for x in start..end { format.store(edit line, x, pixel) }
}

// Gives one color to the columns from `start` up to, but not including, `end`.
pub inline fn paint(edit line: [u8], format: Format, start: Position, end: Position, pixel: Pixel) {
  require start <= end, end * format.pixel_size <= line.size
  proved require format.has_pixel(pixel)
  claim is_painted(format, old line, line, start, end, pixel)

  size = (end - start) * format.pixel_size
  if size < vector_size {
    plain_paint(edit line, format, start, end, pixel)
  } else if size < min_memset_size {
    tile(edit line, format, start, end, pixel)
  } else {
    paint_long(edit line, format, start, end, pixel)
  }
}

// These numbers were found by timing, and change no answer.
const min_memset_size = 2560
const min_memmove_size = 9216
const seed_size = 12 * tile_size

// A vector that straddles two cache lines takes twice as long to store, and nothing here can see a
// buffer's address. The C library's memset and memmove can, so long runs are left to them.
fn paint_long(edit line: [u8], format: Format, start: Position, end: Position, pixel: Pixel) {
  require (end - start) * format.pixel_size >= vector_size, end * format.pixel_size <= line.size
  proved require format.has_pixel(pixel)
  claim is_painted(format, old line, line, start, end, pixel)

  (from, to) = (start * format.pixel_size, end * format.pixel_size)
  byte = u8.wrap(pixel)
  if pixel == format.pixel_of_bytes(byte) {
    line[from..to].fill(byte)
  } else if to - from < min_memmove_size {
    tile(edit line, format, start, end, pixel)
  } else {
    seed_length = seed_size / format.pixel_size
    tile(edit line, format, start, start + seed_length, pixel)
    spec seeded = line
    repeat(edit line[from..to], format, end - start, seed_length)
    prove every x in 0..seed_length {
      format.pixel_at(seeded[from..to], x) == format.pixel_at(seeded, start + x)
    }

    prove every x in 0..end - start { format.pixel_at(line[from..to], x) == pixel }
    prove every x in start..end {
      format.pixel_at(line, x) == format.pixel_at(line[from..to], x - start)
    }
  }
}

// Three vectors hold a whole number of pixels in any format.
const tile_size = 3 * vector_size

// Paints a run by storing three vectors in turn.
simd fn tile(edit line: [u8], format: Format, start: Position, end: Position, pixel: Pixel) {
  require (end - start) * format.pixel_size >= vector_size, end * format.pixel_size <= line.size
  proved require format.has_pixel(pixel)
  claim is_painted(format, old line, line, start, end, pixel)

  first = solid_vector(format, pixel, 0)
  second = solid_vector(format, pixel, 1)
  third = solid_vector(format, pixel, 2)
  to = end * format.pixel_size
  is_large = line.size >= min_prefetch_size
  var at = start * format.pixel_size
  while at + tile_size <= to {
    invariant at <= to and at % format.pixel_size == 0
    invariant has_bytes(format, old line, line, start * format.pixel_size, at, pixel)

    if is_large {
      for i in 0..3 { line.prefetch(at + prefetch_distance + i * vector_size) }
    }

    store_vector(edit line, at, first)
    store_vector(edit line, at + vector_size, second)
    store_vector(edit line, at + 2 * vector_size, third)
    at += tile_size
  }

  // The third vector ends with a pixel's last byte, so it's also right for the end of the run.
  if at + vector_size < to { store_vector(edit line, at, first) }
  if at + 2 * vector_size < to { store_vector(edit line, at + vector_size, second) }
  store_vector(edit line, to - vector_size, third)
  proof bytes_paint_pixels(format, old line, line, start, end, pixel)
}

// Repeats the line's first `period` pixels to its end. Each copy doubles the part that's done, so a
// short period costs little more than a long one.
pub fn repeat(edit line: [u8], format: Format, width: Length, period: Length) {
  require line.size == width * format.pixel_size
  claim every x in 0..width {
    format.pixel_at(line, x) == format.pixel_at(old line, x % period)
  }

  var done: Length = period
  while done < width {
    // The part that's done is a whole number of periods, so a copy of it carries on in step.
    invariant done >= width or done % period == 0

    // The prover would find this by itself, but it's the reason that the claim holds.
    invariant every x in 0..min(done, width) {
      format.pixel_at(line, x) == format.pixel_at(old line, x % period)
    }

    decreases width - done

    spec before = line
    count = min(done, width - done)
    line.copy_items(0, done * format.pixel_size, count * format.pixel_size)
    prove every x in 0..done + count {
      format.pixel_at(line, x) == format.pixel_at(before, if x < done { x } else { x - done })
    }

    done += count
  }
}
