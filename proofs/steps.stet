// The steps that prove the rules in proved.stet. Nothing here is a rule of its own, so any of it
// can change, so long as those are still proved.

part of proved

// Pixels

proof fn unpacking_undoes_packing(format: Format, levels: Levels) {
  require format.has_levels(levels)
  claim level(format, format.pack(levels), :red) == levels.red
  claim level(format, format.pack(levels), :green) == levels.green
  claim level(format, format.pack(levels), :blue) == levels.blue
}

// Ramps

// Each channel of a ramp's pixel is worked out by itself.
proof fn is_one_channel(
  ramp: Ramp,
  format: Format,
  length: Length,
  at: Position,
  channel: Channel,
) {
  require at < length

  claim level(format, along(ramp, format, length, at), channel) == exact.level_for(
    nearest(format, ramp.start, channel),
    nearest(format, ramp.end, channel),
    length,
    at,
  )

  spec (start, end) = (format.levels(ramp.start), format.levels(ramp.end))
  unpacking_undoes_packing(format, Levels {
    red: exact.level_for(start.red, end.red, length, at),
    green: exact.level_for(start.green, end.green, length, at),
    blue: exact.level_for(start.blue, end.blue, length, at),
  })
}

// Gray ramps

// Take a pixel's red and green levels in RGB565 as a point. The 256 grays give points in a thin
// polygon, and a ramp between two of them stays in that polygon, apart from its own rounding. Each
// call below gives a pair of the polygon's sides, as two weights and the least and the greatest
// that `red_weight * red - green_weight * green` comes to over all the grays.
proof fn grays_keep_red_near_green(start: u8, end: u8, length: Length, at: Position) {
  require at < length

  spec ramp = Ramp { start: gray(start), end: gray(end) }
  spec red = level(:rgb565, along(ramp, :rgb565, length, at), :red)
  spec green = level(:rgb565, along(ramp, :rgb565, length, at), :green)

  // These are the bounds below, widened by half of the weights' sum for the rounding.
  claim -3 <= 2 * red - green <= 2
  claim -45 <= 37 * red - 18 * green <= 58
  claim if min(start, end) == 0 and max(start, end) == 255 { -46 <= 63 * red - 31 * green <= 46 }

  is_one_channel(ramp, :rgb565, length, at, :red)
  is_one_channel(ramp, :rgb565, length, at, :green)

  // These sides run from (1, 1) to (13, 25), and from (18, 38) to (30, 62). By themselves, they
  // would allow a tint of 12.
  red_keeps_pace_with_green(ramp, length, at, 2, 1, -2, 1)

  // These run from (0, 1) to (18, 38), and from (13, 25) to (31, 62). So each rises by 37 in green
  // over 18 in red. The first is where the difference is -18, and the second is where it's 31.
  red_keeps_pace_with_green(ramp, length, at, 37, 18, -18, 31)

  // Black and white need no polygon, since the line from (0, 0) to (31, 63) joins them.
  if min(start, end) == 0 and max(start, end) == 255 {
    red_keeps_pace_with_green(ramp, length, at, 63, 31, 0, 0)
  }
}

// If a weighted difference of red and green in RGB565 is within some bounds at both ends of a ramp,
// it stays within them, but for the half level that each channel is rounded by.
proof fn red_keeps_pace_with_green(
  ramp: Ramp,
  length: Length,
  at: Position,
  red_weight: Length,
  green_weight: Length,
  low: Int,
  high: Int,
) {
  require at < length

  spec (red_start, red_end) = (nearest(:rgb565, ramp.start, :red), nearest(:rgb565, ramp.end, :red))
  spec (green_start, green_end) =
    (nearest(:rgb565, ramp.start, :green), nearest(:rgb565, ramp.end, :green))

  require low <= red_weight * red_start - green_weight * green_start <= high
  require low <= red_weight * red_end - green_weight * green_end <= high

  spec red = exact.level_for(red_start, red_end, length, at)
  spec green = exact.level_for(green_start, green_end, length, at)
  spec here = red_weight * red - green_weight * green
  claim 2 * (here - high) < red_weight + green_weight
  claim 2 * (low - here) < red_weight + green_weight

  // The straight lines keep within the bounds. They're multiplied by `steps`, to stay whole.
  spec steps = exact.steps_in(length)
  spec red_line = red_start * (steps - at) + red_end * at
  spec green_line = green_start * (steps - at) + green_end * at
  prove low * steps <= red_weight * red_line - green_weight * green_line <= high * steps
  prove 2 * (here - high) * steps < (red_weight + green_weight) * steps
}

// Stamps

proof fn column_is_in_cell(cell_width: Length, x: Position, cell: Position) {
  claim if cell * cell_width < x <= (cell + 1) * cell_width { (x - 1) / cell_width == cell }
}

proof fn cells_have_their_bits(frame: u16, row: u16, cell: Int) {
  require 0 <= cell < 34
  claim (cells_for(frame, row) >> (33 - cell)) % 2
    == if is_white_cell(frame, row, cell) { 1 } else { 0 } by bits
}

// Boxes

// Working out any frame directly gives what walking through the frames before it would.
proof fn offset_follows_the_walk(
  first: Position,
  last: Position,
  size: Length,
  step: Position,
  frame: Frame,
) {
  require size + step <= last - first + 1

  spec room = last - first + 1 - size
  spec motion = walk(first, last, size, step, frame)
  claim motion.at == first + offset(step, room, frame)

  // It heads out until the frame after it has taken its last whole step.
  claim motion.step
    == if step == 0 or frame == 0 or 1 <= frame % (2 * (room / step)) <= room / step {
      step
    } else {
      -step
    }

  if frame > 0 {
    offset_follows_the_walk(first, last, size, step, frame - 1)
    if step > 0 {
      spec period = 2 * (room / step)
      spec phase = (frame - 1) % period
      prove frame % period == if phase + 1 == period { 0 } else { phase + 1 }
    }
  }
}
