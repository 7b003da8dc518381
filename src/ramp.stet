// Ramps from one color to another, across or down.
//
// ramp/exact.stet says which pixel belongs at each place. A horizontal ramp has two fast methods of
// writing those, ramp/even_width.stet and ramp/any_width.stet, whose proofs are in ramp/proofs/.
// Both count a fraction of a level in parts, keep a place on the ramp, and move it on by adding a
// stride. One does that for the 16-bit lanes of a vector, and the other for each pixel of a block.

import ./pixel { Color, Format, Length, Pixel, Position, same_pixels_same_bytes }
import ./ramp/any_width
import ./ramp/even_width { EvenLength }
import ./ramp/exact
import ./runs

// The start is at the left or the top. A ramp of a single pixel has only its start color.
pub data Ramp { start: Color, end: Color }

// The length and the position are along the ramp, whichever way it runs. The ends are converted to
// the format's levels first, so that the steps between them are even.
pub fn Ramp.pixel_for(self, format: Format, length: Length, at: Position) -> Pixel {
  require at < length
  claim format.has_pixel(result)

  exact.pixel_for(format, format.levels(@start), format.levels(@end), length, at)
}

// The version to read. `fill_horizontal` writes the same bytes, many pixels at a time.
fn Ramp.plain_fill_horizontal(self, edit line: [u8], format: Format, width: Length) {
  require line.size == width * format.pixel_size
  claim every x in 0..width { format.pixel_at(line, x) == @pixel_for(format, width, x) }

  for x in 0..width { format.store(edit line, x, @pixel_for(format, width, x)) }
}

pub fn Ramp.fill_horizontal(self, edit line: [u8], format: Format, width: Length) {
  require line.size == width * format.pixel_size
  claim same as Ramp.plain_fill_horizontal

  // What the plain loop has written after each pass.
  prove every done in 0..width + 1 {
    every x in 0..done {
      format.pixel_at(Ramp.plain_fill_horizontal.after(done).line, x)
        == @pixel_for(format, width, x)
    }
  }

  (start, end) = (format.levels(@start), format.levels(@end))
  if line.size >= even_width.min_size and EvenLength.of(width) is some(length) {
    even_width.fill(edit line, format, length, start, end)
  } else {
    any_width.fill(edit line, format, width, start, end)
  }

  prove every x in 0..width { format.pixel_at(line, x) == @pixel_for(format, width, x) }
  proof same_pixels_same_bytes(format, width, line, Ramp.plain_fill_horizontal.after(width).line)
}

pub fn Ramp.fill_vertical(
  self,
  edit line: [u8],
  format: Format,
  width: Length,
  height: Length,
  row: Position,
) {
  require row < height, line.size == width * format.pixel_size
  claim every x in 0..width { format.pixel_at(line, x) == @pixel_for(format, height, row) }

  runs.paint(edit line, format, 0, width, @pixel_for(format, height, row))
}
