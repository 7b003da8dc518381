// Vertical color bars.

import ./pixel { Color, Format, Length, Pixel, Position, black, same_pixels_same_bytes, white }
import ./runs

// The usual eight, from brightest to darkest.
const colors = [
  white,
  Color { red: 255, green: 255, blue: 0 },
  Color { red: 0, green: 255, blue: 255 },
  Color { red: 0, green: 255, blue: 0 },
  Color { red: 255, green: 0, blue: 255 },
  Color { red: 255, green: 0, blue: 0 },
  Color { red: 0, green: 0, blue: 255 },
  black,
]

// A column belongs to the bar that its left edge is in.
pub fn pixel_for(format: Format, width: Length, x: Position) -> Pixel {
  require x < width

  format.encode(colors[x * colors.size / width])
}

// The version to read. `fill` writes the same bytes, a bar at a time.
fn plain_fill(edit line: [u8], format: Format, width: Length) {
  require line.size == width * format.pixel_size
  claim every x in 0..width { format.pixel_at(line, x) == pixel_for(format, width, x) }

  for x in 0..width { format.store(edit line, x, pixel_for(format, width, x)) }
}

pub fn fill(edit line: [u8], format: Format, width: Length) {
  require line.size == width * format.pixel_size
  claim same as plain_fill

  for bar, color in colors {
    invariant line == plain_fill.after(first_column(width, bar)).line

    (start, end) = (first_column(width, bar), first_column(width, bar + 1))
    pixel = format.encode(color)

    // The plain loop paints the same run, a pixel at a time.
    prove every x in start..end { pixel_for(format, width, x) == pixel }
    prove every x in start..end + 1 {
      runs.is_painted(format, line, plain_fill.after(x).line, start, x, pixel)
    }

    runs.paint(edit line, format, start, end, pixel)
    proof same_pixels_same_bytes(format, width, line, plain_fill.after(end).line)
  }
}

fn first_column(width: Length, bar: Int) -> Position {
  require 0 <= bar <= colors.size

  (bar * width).ceil_div(colors.size)
}
