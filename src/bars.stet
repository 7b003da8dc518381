// Vertical color bars.

import ./pixel { Color, Format, Length, Pixel, Position, black, white }

// The usual eight, from brightest to darkest.
const colors = [
  white,
  Color { red: 255, green: 255, blue: 0 },
  Color { red: 0, green: 255, blue: 255 },
  Color { red: 0, green: 255, blue: 0 },
  Color { red: 255, green: 0, blue: 255 },
  Color { red: 255, green: 0, blue: 0 },
  Color { red: 0, green: 0, blue: 255 },
  black,
]

// A column belongs to the bar that its left edge is in.
pub fn pixel_for(format: Format, width: Length, x: Position) -> Pixel {
  require x < width

  format.encode(colors[x * colors.size / width])
}

pub fn fill(edit line: [u8], format: Format, width: Length) {
  require line.size == width * format.pixel_size
  claim every x in 0..width { format.pixel_at(line, x) == pixel_for(format, width, x) }

  for x in 0..width {
    invariant every done in 0..x {
      format.pixel_at(line, done) == pixel_for(format, width, done)
    }

    format.store(edit line, x, pixel_for(format, width, x))
  }
}
