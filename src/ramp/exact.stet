// What a ramp has at each place along it. This is in whole numbers, since floats would round some
// pixels to the wrong side of a band's edge.

import ../pixel { Format, Length, Level, Levels, Pixel, Position }

// How many steps there are from a ramp's first pixel to its last. A ramp of one pixel is treated as
// the start of a ramp of two.
pub fn steps_in(length: Length) -> Length { max(length - 1, 1) }

// Returns the level that's nearest to the straight line, or the higher one if two are.
pub fn level_for(start: Level, end: Level, length: Length, at: Position) -> Level {
  require at < length
  claim min(start, end) <= result <= max(start, end)
  claim -steps_in(length)
    < 2 * ((result - start) * steps_in(length) - (end - start) * at)
    <= steps_in(length)

  steps = steps_in(length)
  Level((start * (steps - at) + end * at + steps / 2) / steps)
}

pub fn pixel_for(
  format: Format,
  start: Levels,
  end: Levels,
  length: Length,
  at: Position,
) -> Pixel {
  require at < length
  claim if format.has_levels(start) and format.has_levels(end) { format.has_pixel(result) }

  format.pack(Levels {
    red: level_for(start.red, end.red, length, at),
    green: level_for(start.green, end.green, length, at),
    blue: level_for(start.blue, end.blue, length, at),
  })
}
