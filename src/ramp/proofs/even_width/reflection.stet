// Why vectors from the left, and their reflections from the right, make up the whole line.

part of even_width

// Byte number `i` of the line.
spec fn EvenTarget.line_byte(self, i: Int) -> Int {
  opaque

  @byte(0, i)
}

// Whether this many bytes are right at each end of the line. In RGB888, the last reflected vector
// has spoiled the byte before those on the right, even if that's among those on the left.
spec fn EvenTarget.is_written(self, line: [u8], count: Int) -> Bool {
  every i in 0..line.size {
    if (i < count or i >= line.size - count)
        and not (@format is :rgb888 and i == line.size - 1 - count) {
      line[i] == @line_byte(i)
    }
  }
}

// Whether these words belong `at` bytes from the start of the line.
spec fn EvenTarget.has_bytes(self, words: Vector, at: Int) -> Bool {
  every i in 0..vector_size { byte_of(words, i) == @line_byte(at + i) }
}

// Whether their reflection belongs as far from the end.
spec fn EvenTarget.has_reflection(self, words: Vector, sums: Vector, at: Int) -> Bool {
  every i in 0..vector_size {
    (@format is :rgb888 and i == 0)
      or reflected_byte(@format, words, sums, i) == @line_byte(@size() - vector_size - at + i)
  }
}

// The byte of a vector that goes to byte number `i` when its pixels are reversed.
spec fn source(format: Format, i: Int) -> Int {
  require 0 <= i < vector_size
  claim 0 <= result < vector_size

  match format {
    :rgb565 => (31 - i / 2) * 2 + i % 2
    :rgb888 => if i == 0 { 1 } else { (20 - (i - 1) / 3) * 3 + (i - 1) % 3 }
    :xrgb8888 => (15 - i / 4) * 4 + i % 4
  }
}

spec fn reflected_byte(format: Format, words: Vector, sums: Vector, i: Int) -> Int {
  require 0 <= i < vector_size

  from = source(format, i)
  word = sums[from / 2] -% words[from / 2]
  if from % 2 == 0 { word % 0x100 } else { word / 0x100 }
}

// A pixel and the one opposite it

// No pixel is halfway between two levels, so it makes no difference which end it's rounded from.
proof fn levels_reflect(start: Level, end: Level, width: EvenLength, x: Position) {
  require x < width

  spec (near, far) = (level_at(start, end, width, x), level_at(start, end, width, width - 1 - x))
  claim near + far == start + end

  level_is_exact(start, end, width, x)
  level_is_exact(start, end, width, width - 1 - x)
}

proof fn pixels_reflect(target: EvenTarget, x: Position) {
  require x < target.width

  spec (format, width, start, end) = (target.format, target.width, target.start, target.end)
  claim target.pixel(x) + target.pixel(width - 1 - x) == format.pack(start) + format.pack(end)

  pixel_has_levels(target, x)
  pixel_has_levels(target, width - 1 - x)
  levels_reflect(start.red, end.red, width, x)
  levels_reflect(start.green, end.green, width, x)
  levels_reflect(start.blue, end.blue, width, x)
}

// The same byte as `EvenTarget.byte` gives, but of the opposite pixel.
spec fn EvenTarget.opposite_byte(self, column: Int, i: Int) -> Int {
  @format.byte_at(@pixel(@width - 1 - (column + i / @format.pixel_size)), i)
}

proof fn bytes_reflect(target: EvenTarget, column: Position, i: Position) {
  spec (format, width, x) = (target.format, target.width, column + i / target.format.pixel_size)

  require format is not :rgb565, x < width

  spec (start, end) = (channel_of(format, target.start, i), channel_of(format, target.end, i))
  claim target.byte(column, i) + target.opposite_byte(column, i) == start + end

  byte_is_a_ramp(target, x, i)
  byte_is_a_ramp(target, width - 1 - x, i)
  levels_reflect(Level(start), Level(end), width, x)
}

proof fn words_reflect(target: EvenTarget, column: Int, k: Int) {
  require target.has_vector(column), 0 <= k < lanes

  spec opposite =
    target.opposite_byte(column, 2 * k) + 0x100 * target.opposite_byte(column, 2 * k + 1)
  claim target.word(column, k) + opposite
    == target.solid(target.start)[k] + target.solid(target.end)[k]

  word_has_levels(target, target.start, k)
  word_has_levels(target, target.end, k)
  if target.format is :rgb565 {
    pixels_reflect(target, column + k)
  } else {
    bytes_reflect(target, column, 2 * k)
    bytes_reflect(target, column, 2 * k + 1)  // Each byte reflects, so neither borrows.
  }
}

// Where they go in the line

proof fn byte_is_in_line(target: EvenTarget, column: Int, i: Int) {
  require column >= 0, i >= 0
  claim target.byte(column, i) == target.line_byte(column * target.format.pixel_size + i)
  claim 0 <= target.byte(column, i) <= 255
}

proof fn lane_is_right(
  target: EvenTarget,
  fields: [Field],
  words: Vector,
  sums: Vector,
  column: Int,
  i: Int,
) {
  spec (first, last) = (target.solid(target.start), target.solid(target.end))

  require target.is_drawn_by(fields), target.has_vector(column), 0 <= i < vector_size
  require is_vector_at(words, fields, target.width, first, column),
    sums[i / 2] == first[i / 2] +% last[i / 2]

  spec opposite = sums[i / 2] -% words[i / 2]
  claim byte_of(words, i) == target.byte(column, i)
  claim (if i % 2 == 0 { opposite % 0x100 } else { opposite / 0x100 })
    == target.opposite_byte(column, i)

  spec k = i / 2
  prove target.is_drawn_at(fields, column, k)
  prove words[k] == target.word(column, k)
  words_reflect(target, column, k)
}

proof fn vector_is_right(
  target: EvenTarget,
  fields: [Field],
  words: Vector,
  sums: Vector,
  column: Int,
) {
  spec (first, last) = (target.solid(target.start), target.solid(target.end))

  require target.is_drawn_by(fields), target.has_vector(column)
  require is_vector_at(words, fields, target.width, first, column)
  require every k in 0..lanes { sums[k] == first[k] +% last[k] }

  spec (format, at) = (target.format, column * target.format.pixel_size)
  claim target.has_bytes(words, at) and target.has_reflection(words, sums, at)

  prove every i in 0..vector_size { byte_of(words, i) == target.line_byte(at + i) } by {
    lane_is_right(target, fields, words, sums, column, i)
  }

  prove every i in 0..vector_size {
    (format is :rgb888 and i == 0)
      or reflected_byte(format, words, sums, i)
        == target.line_byte(target.size() - vector_size - at + i)
  } by {
    lane_is_right(target, fields, words, sums, column, source(format, i))
  }
}

// In RGB888, lane 1 starts with a red.
proof fn red_is_reflected(target: EvenTarget, sum: u16, column: Position) {
  require target.format is :rgb888, column < target.width
  require sum == target.solid(target.start)[1] +% target.solid(target.end)[1]

  spec (near, far) =
    (target.line_byte(3 * column + 2), target.line_byte(target.size() - 1 - 3 * column))
  claim 0 <= far <= 255 and (near + far) % 0x100 == sum % 0x100

  bytes_reflect(target, column, 2)
}

proof fn bytes_show_pixels(target: EvenTarget, line: [u8]) {
  spec (format, width) = (target.format, target.width)

  require line.size == target.size(), every i in 0..line.size { line[i] == target.line_byte(i) }

  claim every x in 0..width {
    format.pixel_at(line, x) == exact.pixel_for(format, target.start, target.end, width, x)
  } by {
    byte_is_in_line(target, x, 0)
  }
}
