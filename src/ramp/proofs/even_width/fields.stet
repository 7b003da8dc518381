// Why a lane's fields add up to the ramp's word, in every column.

part of even_width

// Whether lane k takes a field from one level to another. The field's lowest bit is worth `weight`.
spec fn Field.moves(self, k: Int, from: Int, to: Int, weight: Int) -> Bool {
  require 0 <= k < lanes

  @spans[k] == (to - from).abs()
    and @units[k] == if from <= to { weight } else { 0x1_0000 - weight }
}

// What a field has added to lane k, in the vector that starts in this column.
spec fn Field.rise(self, width: EvenLength, column: Int, k: Int) -> Int {
  opaque

  require 0 <= k < lanes

  @units[k] * moved(@spans[k], width, @columns[k] + column)
}

// The same, for the first few fields together.
spec fn rise(fields: [Field], count: Int, width: EvenLength, column: Int, k: Int) -> Int {
  require 0 <= count <= fields.size, 0 <= k < lanes

  if count == 0 { return 0 }
  rise(fields, count - 1, width, column, k) + fields[count - 1].rise(width, column, k)
}

spec fn wrapped(n: Int) -> Int { n.floor_mod(0x1_0000) }

spec fn EvenTarget.is_drawn_at(self, fields: [Field], column: Int, k: Int) -> Bool {
  opaque

  require 0 <= k < lanes

  wrapped(@solid(@start)[k] + rise(fields, fields.size, @width, column, k)) == @word(column, k)
}

// Whether these fields, added to a vector of the start color, give every vector of the line.
spec fn EvenTarget.is_drawn_by(self, fields: [Field]) -> Bool {
  opaque

  every column in 0..@width {
    every k in 0..lanes { not @has_vector(column) or @is_drawn_at(fields, column, k) }
  }
}

proof fn columns_are_right(format: Format, k: Int) {
  require 0 <= k < lanes
  claim low_byte_columns[Int(format)][k] == 2 * k / format.pixel_size
  claim high_byte_columns[Int(format)][k] == (2 * k + 1) / format.pixel_size
}

// A falling field's unit is 2^16 too high, which wraps away.
proof fn field_moves(
  field: Field,
  width: EvenLength,
  column: Int,
  k: Int,
  from: Int,
  to: Int,
  weight: Int,
) {
  require 0 <= k < lanes, field.moves(k, from, to, weight)
  claim wrapped(field.rise(width, column, k))
    == wrapped(weight * (level_at(from, to, width, field.columns[k] + column) - from))
}

// RGB888 and XRGB8888, with a field for each byte

proof fn bytes_draw_lane(target: EvenTarget, low: Field, high: Field, column: Int, k: Int) {
  require target.format is not :rgb565, target.has_vector(column), 0 <= k < lanes

  spec (format, width, start, end) = (target.format, target.width, target.start, target.end)
  spec (first, last) = (target.solid(start)[k], target.solid(end)[k])

  require low.moves(k, first & 255, last & 255, 1), low.columns == low_byte_columns[Int(format)]
  require high.moves(k, (first >> 8) & 255, (last >> 8) & 255, 0x100),
    high.columns == high_byte_columns[Int(format)]

  claim target.is_drawn_at([low, high], column, k)

  columns_are_right(format, k)
  word_has_levels(target, start, k)
  word_has_levels(target, end, k)
  field_moves(
    low,
    width,
    column,
    k,
    channel_of(format, start, 2 * k),
    channel_of(format, end, 2 * k),
    1,
  )
  field_moves(
    high,
    width,
    column,
    k,
    channel_of(format, start, 2 * k + 1),
    channel_of(format, end, 2 * k + 1),
    0x100,
  )
  byte_is_a_ramp(target, column + 2 * k / format.pixel_size, 2 * k)
  byte_is_a_ramp(target, column + (2 * k + 1) / format.pixel_size, 2 * k + 1)
  prove rise([low, high], 2, width, column, k)
    == low.rise(width, column, k) + high.rise(width, column, k)
}

proof fn bytes_draw(target: EvenTarget) {
  require target.format is not :rgb565

  spec (first, last) = (target.solid(target.start), target.solid(target.end))
  spec low = Field.of(first, last, 0, 255, low_byte_columns[Int(target.format)])
  spec high = Field.of(first, last, 8, 255, high_byte_columns[Int(target.format)])
  claim target.is_drawn_by([low, high])

  prove every column in 0..target.width {
    every k in 0..lanes {
      not target.has_vector(column) or target.is_drawn_at([low, high], column, k)
    }
  } by {
    bytes_draw_lane(target, low, high, column, k)
  }
}

// RGB565, with a field for each channel

proof fn word_is_a_pixel(target: EvenTarget, column: Int, k: Int) {
  require target.format is :rgb565, 0 <= k < lanes
  claim target.word(column, k) == target.pixel(column + k)
}

proof fn channels_come_apart(word: u16, levels: Levels) {
  require Format.rgb565.has_levels(levels),
    word == levels.red * 0x800 + levels.green * 0x20 + levels.blue
  claim word & 31 == levels.blue
    and (word >> 5) & 63 == levels.green
    and (word >> 11) & 31 == levels.red
}

proof fn channels_draw_lane(
  target: EvenTarget,
  blue: Field,
  green: Field,
  red: Field,
  column: Int,
  k: Int,
) {
  require target.format is :rgb565, target.has_vector(column), 0 <= k < lanes

  spec (width, start, end) = (target.width, target.start, target.end)
  spec (first, last) = (target.solid(start)[k], target.solid(end)[k])

  require blue.moves(k, first & 31, last & 31, 1)
  require green.moves(k, (first >> 5) & 63, (last >> 5) & 63, 0x20)
  require red.moves(k, (first >> 11) & 31, (last >> 11) & 31, 0x800)
  require blue.columns[k] == k, green.columns[k] == k, red.columns[k] == k

  claim target.is_drawn_at([blue, green, red], column, k)

  word_has_levels(target, start, k)
  word_has_levels(target, end, k)
  channels_come_apart(first, start)
  channels_come_apart(last, end)  // The prover would find this one by itself.
  field_moves(blue, width, column, k, start.blue, end.blue, 1)
  field_moves(green, width, column, k, start.green, end.green, 0x20)
  field_moves(red, width, column, k, start.red, end.red, 0x800)
  pixel_has_levels(target, column + k)
  prove rise([blue, green, red], 3, width, column, k)
    == blue.rise(width, column, k) + green.rise(width, column, k) + red.rise(width, column, k)
}

proof fn channels_draw(target: EvenTarget) {
  require target.format is :rgb565

  spec (first, last) = (target.solid(target.start), target.solid(target.end))
  spec columns = low_byte_columns[Int(target.format)]
  spec blue = Field.of(first, last, 0, 31, columns)
  spec green = Field.of(first, last, 5, 63, columns)
  spec red = Field.of(first, last, 11, 31, columns)
  claim target.is_drawn_by([blue, green, red])

  prove every column in 0..target.width {
    every k in 0..lanes {
      not target.has_vector(column) or target.is_drawn_at([blue, green, red], column, k)
    }
  } by {
    channels_draw_lane(target, blue, green, red, column, k)
  }
}

// A whole word as one field

// Whether a channel stays still or moves by `span` levels, with `next` as its second level.
spec fn keeps_pace(start: Int, next: Int, end: Int, span: Int) -> Bool {
  (end == start and next == start)
    or (end == start + span and next == start + 1)
    or (end == start - span and next == start - 1)
}

proof fn level_keeps_pace(start: Int, next: Int, end: Int, span: Span, width: EvenLength, x: Int) {
  require keeps_pace(start, next, end, span)
  claim level_at(start, end, width, x) == start + (next - start) * moved(span, width, x)
}

proof fn unit_wraps(first: u16, next: u16, levels: Int) {
  claim wrapped(first + (next -% first) * levels) == wrapped(first + (Int(next) - first) * levels)
}

// What `moves_as_one` and `step_toward` have found.
spec fn EvenTarget.moves_as_one(self, next: Levels, span: Span) -> Bool {
  moving =
    Int(@start.red != next.red) + Int(@start.green != next.green) + Int(@start.blue != next.blue)
  @format.has_levels(next)
    and keeps_pace(@start.red, next.red, @end.red, span)
    and keeps_pace(@start.green, next.green, @end.green, span)
    and keeps_pace(@start.blue, next.blue, @end.blue, span)
    and (@format is not :rgb888 or moving <= 1)
}

proof fn whole_pixel(target: EvenTarget, next: Levels, span: Span, column: Int, k: Int) {
  require target.format is :rgb565,
    target.moves_as_one(next, span),
    target.has_vector(column),
    0 <= k < lanes

  spec (width, start, end) = (target.width, target.start, target.end)
  spec first = Int(target.solid(start)[k])
  claim target.word(column, k)
    == first + (target.solid(next)[k] - first) * moved(span, width, k + column)

  word_has_levels(target, start, k)
  word_has_levels(target, next, k)
  word_is_a_pixel(target, column, k)
  pixel_has_levels(target, column + k)
  level_keeps_pace(start.red, next.red, end.red, span, width, column + k)
  level_keeps_pace(start.green, next.green, end.green, span, width, column + k)
  level_keeps_pace(start.blue, next.blue, end.blue, span, width, column + k)
}

proof fn whole_byte(target: EvenTarget, next: Levels, span: Span, column: Int, i: Int) {
  require target.format is not :rgb565,
    target.moves_as_one(next, span),
    target.has_vector(column),
    0 <= i < vector_size

  spec (format, x) = (target.format, column + i / target.format.pixel_size)
  spec (from, to) = (channel_of(format, target.start, i), channel_of(format, next, i))
  claim -1 <= to - from <= 1
  claim target.byte(column, i) == from + (to - from) * moved(span, target.width, x)

  byte_is_a_ramp(target, x, i)
}

proof fn whole_bytes(target: EvenTarget, next: Levels, span: Span, column: Int, k: Int, x: Int) {
  require target.format is not :rgb565,
    target.moves_as_one(next, span),
    target.has_vector(column),
    0 <= k < lanes

  spec (format, start) = (target.format, target.start)
  spec (first, second) = (target.solid(start)[k], target.solid(next)[k])

  require x
    == column + (if (second -% first) % 0x100 != 0 { 2 * k } else { 2 * k + 1 }) / format.pixel_size

  claim target.word(column, k) == first + (Int(second) - first) * moved(span, target.width, x)

  word_has_levels(target, start, k)
  word_has_levels(target, next, k)
  whole_byte(target, next, span, column, 2 * k)
  whole_byte(target, next, span, column, 2 * k + 1)
  spec low = channel_of(format, next, 2 * k) - channel_of(format, start, 2 * k)
  spec high = channel_of(format, next, 2 * k + 1) - channel_of(format, start, 2 * k + 1)
  spec levels = moved(span, target.width, x)
  prove ((second -% first) % 0x100 == 0) == (low == 0)
  multiply_both_sides(Int(second) - first, low + 0x100 * high, levels)
}

proof fn whole_draws_lane(target: EvenTarget, next: Levels, field: Field, column: Int, k: Int) {
  require target.has_vector(column), 0 <= k < lanes, target.moves_as_one(next, field.spans[k])

  spec (first, second) = (target.solid(target.start)[k], target.solid(next)[k])

  require field.units[k] == second -% first
  require field.columns[k]
    == (if field.units[k] % 0x100 != 0 { 2 * k } else { 2 * k + 1 }) / target.format.pixel_size

  claim target.is_drawn_at([field], column, k)

  spec (span, x) = (field.spans[k], field.columns[k] + column)
  if target.format is :rgb565 {
    whole_pixel(target, next, span, column, k)
  } else {
    whole_bytes(target, next, span, column, k, x)
  }

  unit_wraps(first, second, moved(span, target.width, x))
}

proof fn whole_draws(target: EvenTarget, span: Span) {
  require moves_as_one(target.format, target.start, target.end) == span

  spec (format, next) = (target.format, step_toward(target.start, target.end))
  spec field = Field.whole(
    target.solid(target.start),
    target.solid(next),
    span,
    low_byte_columns[Int(format)],
    high_byte_columns[Int(format)],
  )
  claim target.is_drawn_by([field])

  prove every column in 0..target.width {
    every k in 0..lanes {
      not target.has_vector(column) or target.is_drawn_at([field], column, k)
    }
  } by {
    columns_are_right(format, k)
    whole_draws_lane(target, next, field, column, k)
  }
}
