// The line that has to be written, as levels, bytes and words.

part of even_width

spec fn EvenTarget.pixel(self, x: Int) -> Int {
  opaque

  claim @format.has_pixel(result)

  if 0 <= x < @width { exact.pixel_for(@format, @start, @end, @width, x) } else { 0 }
}

// Byte number `i` of the vector that starts in this column.
spec fn EvenTarget.byte(self, column: Int, i: Int) -> Int {
  @format.byte_at(@pixel(column + i / @format.pixel_size), i)
}

spec fn EvenTarget.word(self, column: Int, k: Int) -> Int {
  @byte(column, 2 * k) + 0x100 * @byte(column, 2 * k + 1)
}

// Whether the vector that starts in this column ends inside the line.
spec fn EvenTarget.has_vector(self, column: Int) -> Bool {
  0 <= column and column * @format.pixel_size + vector_size <= @width * @format.pixel_size
}

// A vector that has only one color.
spec fn EvenTarget.solid(self, levels: Levels) -> Vector {
  solid_vector(@format, @format.pack(levels))
}

// One channel

// How many levels a channel is from its start, in column x.
spec fn moved(span: Int, width: EvenLength, x: Int) -> Int {
  opaque

  (span * x + (width - 1) / 2) / (width - 1)
}

spec fn level_at(start: Int, end: Int, width: EvenLength, x: Int) -> Int {
  if start <= end {
    start + moved(end - start, width, x)
  } else {
    start - moved(start - end, width, x)
  }
}

proof fn level_is_exact(start: Level, end: Level, width: EvenLength, x: Position) {
  require x < width
  claim exact.level_for(start, end, width, x) == level_at(start, end, width, x)
}

proof fn pixel_has_levels(target: EvenTarget, x: Position) {
  require x < target.width

  spec (format, width, start, end) = (target.format, target.width, target.start, target.end)
  spec red = level_at(start.red, end.red, width, x)
  spec green = level_at(start.green, end.green, width, x)
  spec blue = level_at(start.blue, end.blue, width, x)
  claim 0 <= red <= format.max_red
    and 0 <= green <= format.max_green
    and 0 <= blue <= format.max_blue
  claim target.pixel(x)
    == if format is :rgb565 {
      red * 0x800 + green * 0x20 + blue
    } else {
      red * 0x1_0000 + green * 0x100 + blue
    }

  // The same holds of each channel.
  level_is_exact(start.red, end.red, width, x)
  level_is_exact(start.green, end.green, width, x)  // The prover would find this one by itself.
  level_is_exact(start.blue, end.blue, width, x)
}

// With 8 bits a channel, each byte of a pixel is a ramp of its own.
proof fn byte_is_a_ramp(target: EvenTarget, x: Position, i: Position) {
  require target.format is not :rgb565, x < target.width

  spec (format, width, start, end) = (target.format, target.width, target.start, target.end)
  claim format.byte_at(target.pixel(x), i)
    == level_at(channel_of(format, start, i), channel_of(format, end, i), width, x)

  pixel_has_levels(target, x)
}

// The channel that byte number `i` of a vector has, if a channel is a byte.
spec fn channel_of(format: Format, levels: Levels, i: Int) -> Int {
  match i % format.pixel_size {
    0 => levels.blue
    1 => levels.green
    2 => levels.red
    else => 0
  }
}

// Lane k of a vector that has only one color.
proof fn word_has_levels(target: EvenTarget, levels: Levels, k: Int) {
  require target.format.has_levels(levels), 0 <= k < lanes

  spec format = target.format
  claim target.solid(levels)[k]
    == if format is :rgb565 {
      levels.red * 0x800 + levels.green * 0x20 + levels.blue
    } else {
      channel_of(format, levels, 2 * k) + 0x100 * channel_of(format, levels, 2 * k + 1)
    }

  prove byte_of(target.solid(levels), 2 * k) == format.byte_at(format.pack(levels), 2 * k)
  prove byte_of(target.solid(levels), 2 * k + 1) == format.byte_at(format.pack(levels), 2 * k + 1)
}
