// Vertical color bars.

import ./pixel { Color, Format, Length, Pixel, Position, black, white }
import ./runs

// The usual eight, from brightest to darkest.
const colors = [
  white,
  Color { red: 255, green: 255, blue: 0 },
  Color { red: 0, green: 255, blue: 255 },
  Color { red: 0, green: 255, blue: 0 },
  Color { red: 255, green: 0, blue: 255 },
  Color { red: 255, green: 0, blue: 0 },
  Color { red: 0, green: 0, blue: 255 },
  black,
]

// A column belongs to the bar that its left edge is in.
pub fn pixel_for(format: Format, width: Length, x: Position) -> Pixel {
  require x < width

  format.encode(colors[x * colors.size / width])
}

// The version to read. `fill` writes the same bytes, a bar at a time.
fn plain_fill(edit line: [u8], format: Format, width: Length) {
  require line.size == width * format.pixel_size
  claim every x in 0..width { format.pixel_at(line, x) == pixel_for(format, width, x) }

  for x in 0..width {
    invariant every done in 0..x {
      format.pixel_at(line, done) == pixel_for(format, width, done)
    }

    format.store(edit line, x, pixel_for(format, width, x))
  }
}

pub fn fill(edit line: [u8], format: Format, width: Length) {
  require line.size == width * format.pixel_size
  tested claim same as plain_fill

  for bar, color in colors {
    runs.paint(
      edit line,
      format,
      first_column(width, bar),
      first_column(width, bar + 1),
      format.encode(color),
    )
  }
}

fn first_column(width: Length, bar: Int) -> Position {
  require 0 <= bar <= colors.size

  (bar * width).ceil_div(colors.size)
}
