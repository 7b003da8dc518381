// Ramps from one color to another, across or down.

part proofs/ramp, proofs/rounding

import ./exact { EvenLength }
import ./pixel {
  Color, Format, Length, Level, Levels, Pixel, Position, block_size, same_pixels_same_bytes,
}
import ./runs
import ./walk

// The start is at the left or the top. A ramp of a single pixel has only its start color.
pub data Ramp { start: Color, end: Color }

// A color that may lie between a format's levels.
data Shade { red: F32, green: F32, blue: F32 }
Shade is vector

fn Shade.of(levels: Levels) -> Shade {
  Shade { red: F32(levels.red), green: F32(levels.green), blue: F32(levels.blue) }
}

inline fn Shade.rounded_down(self) -> Levels {
  Levels {
    red: u32(@red.to_int_clamped(0, 255)),
    green: u32(@green.to_int_clamped(0, 255)),
    blue: u32(@blue.to_int_clamped(0, 255)),
  }
}

// A ramp that's laid out over some length. The origin is half a level above the start, so that
// rounding down gives the nearest level.
data Gradient { origin: Shade, step: Shade }

// The ends are converted to the format's levels first, so that the steps between them are even.
fn Ramp.gradient(self, format: Format, length: Length) -> Gradient {
  start = Shade.of(format.levels(@start))
  end = Shade.of(format.levels(@end))
  Gradient { origin: start + 0.5, step: (end - start) / F32(i32(max(length - 1, 1))) }
}

// Each pixel is worked out from the origin, and not from its neighbor, so errors don't add up.
inline fn Gradient.pixel_for(self, format: Format, at: Position) -> Pixel {
  format.pack((@origin + @step * F32(i32(at))).rounded_down())
}

// The length and the position are along the ramp, whichever way it runs.
pub fn Ramp.pixel_for(self, format: Format, length: Length, at: Position) -> Pixel {
  require at < length
  claim format.has_pixel(result)

  spec (start, end) = (format.levels(@start), format.levels(@end))
  proof channel_stays_in_range(start.red, end.red, length, at)
  proof channel_stays_in_range(start.green, end.green, length, at)
  proof channel_stays_in_range(start.blue, end.blue, length, at)
  @gradient(format, length).pixel_for(format, at)
}

// The version to read. `fill_horizontal` writes the same bytes, many pixels at a time.
fn Ramp.plain_fill_horizontal(self, edit line: [u8], format: Format, width: Length) {
  require line.size == width * format.pixel_size
  claim every x in 0..width { format.pixel_at(line, x) == @pixel_for(format, width, x) }

  for x in 0..width { format.store(edit line, x, @pixel_for(format, width, x)) }
}

pub fn Ramp.fill_horizontal(self, edit line: [u8], format: Format, width: Length) {
  require line.size == width * format.pixel_size
  claim same as Ramp.plain_fill_horizontal

  // What the plain loop has written after each pass.
  prove every done in 0..width + 1 {
    every x in 0..done {
      format.pixel_at(Ramp.plain_fill_horizontal.after(done).line, x)
        == @pixel_for(format, width, x)
    }
  }

  if line.size >= walk.min_size and EvenLength.of(width) is some(length) {
    walk.fill(edit line, format, length, self)
    prove every x in 0..width { format.pixel_at(line, x) == @pixel_for(format, width, x) } by {
      pixel_is_exact(self, format, length, x)
    }

    proof same_pixels_same_bytes(format, width, line, Ramp.plain_fill_horizontal.after(width).line)
  } else {
    @fill_with_floats(edit line, format, width)
  }
}

simd fn Ramp.fill_with_floats(self, edit line: [u8], format: Format, width: Length) {
  require line.size == width * format.pixel_size
  claim same as Ramp.plain_fill_horizontal

  // What the plain loop has written after each pass.
  prove every done in 0..width + 1 {
    every x in 0..done {
      format.pixel_at(Ramp.plain_fill_horizontal.after(done).line, x)
        == @pixel_for(format, width, x)
    }
  }

  gradient = @gradient(format, width)
  prove every x in 0..width {
    gradient.pixel_for(format, x) == @pixel_for(format, width, x)
  }

  // With the format fixed in each call, the compiler can vectorize it.
  match format {
    :rgb565 => gradient.fill(edit line, :rgb565, width)
    :rgb888 => gradient.fill(edit line, :rgb888, width)
    :xrgb8888 => gradient.fill(edit line, :xrgb8888, width)
  }

  proof same_pixels_same_bytes(format, width, line, Ramp.plain_fill_horizontal.after(width).line)
}

inline fn Gradient.fill(self, edit line: [u8], format: Format, width: Length) {
  require line.size == width * format.pixel_size
  proved require every x in 0..width { format.has_pixel(@pixel_for(format, x)) }
  claim every x in 0..width { format.pixel_at(line, x) == @pixel_for(format, x) }

  var done: Position = 0
  while done + block_size <= width {
    var block = [Pixel(0); block_size]
    for i in 0..block_size {
      invariant every lane in 0..i { block[lane] == @pixel_for(format, done + lane) }

      block[i] = @pixel_for(format, done + i)
    }

    format.store_block(edit line, done, block)
    done += block_size
  }

  for x in done..width {
    invariant every earlier in 0..x {
      format.pixel_at(line, earlier) == @pixel_for(format, earlier)
    }

    format.store(edit line, x, @pixel_for(format, x))
  }
}

pub fn Ramp.fill_vertical(
  self,
  edit line: [u8],
  format: Format,
  width: Length,
  height: Length,
  row: Position,
) {
  require row < height, line.size == width * format.pixel_size
  claim every x in 0..width { format.pixel_at(line, x) == @pixel_for(format, height, row) }

  pixel = if EvenLength.of(height) is some(length) {
    proof pixel_is_exact(self, format, length, row)
    exact.pixel_for(format, format.levels(@start), format.levels(@end), length, row)
  } else {
    @pixel_for(format, height, row)
  }

  runs.paint(edit line, format, 0, width, pixel)
}
