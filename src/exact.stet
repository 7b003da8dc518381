// A ramp in whole numbers, for the lengths at which that gives the same pixels as floats do.

import ./pixel { Format, Level, Levels, Pixel, Position }

// With an even length, a ramp has an odd number of steps, so no pixel lies halfway between two
// levels. It misses by at least 1 / (2 * steps) of a level. A Gradient's floats are out by less
// than 2^-15 of a level, which up to this length is too little to round a pixel the other way.
// proofs/rounding.stet proves that.
pub const max_length = 16_384
pub type EvenLength = Int where 2 <= it <= max_length and it % 2 == 0

// Whether a level is under half a level from the straight line.
pub spec fn is_nearest(level: Int, start: Int, end: Int, length: Int, at: Int) -> Bool {
  steps = length - 1
  -steps < 2 * ((end - start) * at - (level - start) * steps) < steps
}

pub fn level_for(start: Level, end: Level, length: EvenLength, at: Position) -> Level {
  require at < length
  claim min(start, end) <= result <= max(start, end)
  claim is_nearest(result, start, end, length, at)

  (steps, done) = (u32(length - 1), u32(at))
  (start * (steps - done) + end * done + steps / 2) / steps
}

pub fn pixel_for(
  format: Format,
  start: Levels,
  end: Levels,
  length: EvenLength,
  at: Position,
) -> Pixel {
  require at < length
  claim if format.has_levels(start) and format.has_levels(end) { format.has_pixel(result) }

  format.pack(Levels {
    red: level_for(start.red, end.red, length, at),
    green: level_for(start.green, end.green, length, at),
    blue: level_for(start.blue, end.blue, length, at),
  })
}
