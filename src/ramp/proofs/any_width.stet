// Why adding strides gives what dividing would.

part of any_width

spec fn slack_at(start: Level, end: Level, width: Length, x: Position) -> Int {
  require x < width

  steps = steps_in(width)
  (exact.level_for(start, end, width, x) - start + 1) * steps - 1 - (end - start) * x - steps / 2
}

// Whether this is the PixelPlace in column x. A lane that's past the line's end may hold anything.
spec fn PixelPlace.is_at(self, target: Target, x: Int) -> Bool {
  Target { width, start, end, .. } = target
  if 0 <= x < width {
    @pixel == target.pixel_for(x)
      and @slack.red == slack_at(start.red, end.red, width, x)
      and @slack.green == slack_at(start.green, end.green, width, x)
      and @slack.blue == slack_at(start.blue, end.blue, width, x)
  } else {
    true
  }
}

spec fn Block.is_at(self, target: Target, x: Int) -> Bool {
  every i in 0..block_size { @place(i).is_at(target, x + i) }
}

spec fn wholes_in(start: Level, end: Level, width: Length, columns: Int) -> Int {
  ((end - start) * columns).floor_div(steps_in(width))
}

spec fn parts_in(start: Level, end: Level, width: Length, columns: Int) -> Int {
  ((end - start) * columns).floor_mod(steps_in(width))
}

// Whether this is the PixelStride for that many columns.
spec fn PixelStride.spans(self, target: Target, columns: Int) -> Bool {
  Target { format, width, start, end } = target
  wholes = wholes_in(start.red, end.red, width, columns) * red_unit(format)
    + wholes_in(start.green, end.green, width, columns) * green_unit(format)
    + wholes_in(start.blue, end.blue, width, columns)
  @wholes == wholes.floor_mod(0x1_0000_0000)
    and @parts.red == parts_in(start.red, end.red, width, columns)
    and @parts.green == parts_in(start.green, end.green, width, columns)
    and @parts.blue == parts_in(start.blue, end.blue, width, columns)
}

proof fn channel_advances(start: Level, end: Level, width: Length, x: Position, columns: Position) {
  require x + columns < width

  spec (slack, parts) = (slack_at(start, end, width, x), parts_in(start, end, width, columns))
  claim 0 <= slack < steps_in(width) and 0 <= parts < steps_in(width)
  claim slack_at(start, end, width, x + columns)
    == slack - parts + if slack < parts { steps_in(width) } else { 0 }
  claim exact.level_for(start, end, width, x + columns)
    == exact.level_for(start, end, width, x)
      + wholes_in(start, end, width, columns)
      + if slack < parts { 1 } else { 0 }

  spec steps = steps_in(width)
  spec wholes = wholes_in(start, end, width, columns)
  spec before = exact.level_for(start, end, width, x)
  spec after = exact.level_for(start, end, width, x + columns)
  spec left = slack_at(start, end, width, x + columns)

  // The slack loses the stride's parts, and gains a level's worth for each level that's carried.
  prove left == slack - parts + (after - before - wholes) * steps
  carry_is_one_level(slack - parts, after - before - wholes, steps)
}

proof fn carry_is_one_level(left: Int, levels: Int, steps: Length) {
  require -steps < left < steps, 0 <= left + levels * steps < steps
  claim levels == if left < 0 { 1 } else { 0 }
}

proof fn pixel_advances(
  target: Target,
  x: Position,
  place: PixelPlace,
  columns: Position,
  stride: PixelStride,
) {
  require place.is_at(target, x), stride.spans(target, columns)
  claim place.after(stride, target).is_at(target, x + columns)

  if x + columns < target.width {
    channel_advances(target.start.red, target.end.red, target.width, x, columns)
    channel_advances(target.start.green, target.end.green, target.width, x, columns)
    channel_advances(target.start.blue, target.end.blue, target.width, x, columns)
  }
}
