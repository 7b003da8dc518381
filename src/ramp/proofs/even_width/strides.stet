// Why adding strides, and carrying their parts, gives what dividing would.

part of even_width

// One field of one lane

// How many more parts it can take, in the vector that starts in this column.
spec fn Field.slack(self, width: EvenLength, column: Int, k: Int) -> Int {
  opaque

  require 0 <= k < lanes

  width - 2 - (@spans[k] * (@columns[k] + column) + (width - 1) / 2) % (width - 1)
}

// What the whole levels in this many columns add to its word.
spec fn Field.gain(self, width: EvenLength, length: Int, k: Int) -> Int {
  opaque

  require 0 <= k < lanes

  @units[k] * (@spans[k] * length / (width - 1))
}

// The parts that are left over from those.
spec fn Field.parts(self, width: EvenLength, length: Int, k: Int) -> Int {
  opaque

  require 0 <= k < lanes

  @spans[k] * length % (width - 1)
}

proof fn field_starts(field: Field, width: EvenLength, k: Int, levels: u16, rest: u16) {
  require 0 <= k < lanes

  spec parts = field.spans[k] * field.columns[k] + (width - 1) / 2

  require levels == parts / (width - 1), rest == parts % (width - 1)

  claim wrapped(field.rise(width, 0, k)) == levels *% field.units[k]
  claim field.slack(width, 0, k) == width - 2 - rest and rest <= width - 2
}

proof fn field_strides(
  field: Field,
  width: EvenLength,
  length: Column,
  k: Int,
  levels: u16,
  rest: u16,
) {
  require 0 <= k < lanes
  require levels == field.spans[k] * length / (width - 1),
    rest == field.spans[k] * length % (width - 1)
  claim wrapped(field.gain(width, length, k)) == levels *% field.units[k]
  claim field.parts(width, length, k) == rest
}

// Two quotients add up, with one more if their remainders reach the divisor.
proof fn quotients_add(a: Int, b: Int, divisor: Int, unit: Int) {
  require a >= 0, b >= 0, divisor >= 1

  spec rest = a % divisor + b % divisor
  claim (a + b) % divisor == if rest >= divisor { rest - divisor } else { rest }
  claim unit * ((a + b) / divisor)
    == unit * (a / divisor) + unit * (b / divisor) + if rest >= divisor { unit } else { 0 }
}

proof fn field_strides_add(field: Field, width: EvenLength, a: Int, b: Int, k: Int) {
  require a >= 0, b >= 0, 0 <= k < lanes

  spec (first, second) = (field.parts(width, a, k), field.parts(width, b, k))
  spec is_full = first + second >= width - 1
  claim 0 <= first < width - 1 and 0 <= second < width - 1
  claim field.parts(width, a + b, k) == first + second - if is_full { width - 1 } else { 0 }
  claim field.gain(width, a + b, k)
    == field.gain(width, a, k) + field.gain(width, b, k) + if is_full { field.units[k] } else { 0 }

  quotients_add(field.spans[k] * a, field.spans[k] * b, width - 1, field.units[k])
}

proof fn field_advances(field: Field, width: EvenLength, column: Int, length: Int, k: Int) {
  require column >= 0, length >= 0, 0 <= k < lanes

  spec (slack, parts) = (field.slack(width, column, k), field.parts(width, length, k))
  claim 0 <= slack < width - 1 and 0 <= parts < width - 1
  claim field.slack(width, column + length, k)
    == slack - parts + if slack < parts { width - 1 } else { 0 }
  claim field.rise(width, column + length, k)
    == field.rise(width, column, k)
      + field.gain(width, length, k)
      + if slack < parts { field.units[k] } else { 0 }

  spec (span, x) = (field.spans[k], field.columns[k] + column)
  quotients_add(span * x + (width - 1) / 2, span * length, width - 1, field.units[k])
}

// Strides

// The gain of a lane's first few fields together.
spec fn gain(fields: [Field], count: Int, width: EvenLength, length: Int, k: Int) -> Int {
  require 0 <= count <= fields.size, 0 <= k < lanes

  if count == 0 { return 0 }
  gain(fields, count - 1, width, length, k) + fields[count - 1].gain(width, length, k)
}

// Whether this is the stride for that many columns.
spec fn VectorStride.spans(self, fields: [Field; n], width: EvenLength, length: Int) -> Bool {
  (every k in 0..lanes { @wholes[k] == wrapped(gain(fields, n, width, length, k)) })
    and every f in 0..n {
      every k in 0..lanes { @parts[f][k] == fields[f].parts(width, length, k) }
    }
}

// The units of those of a lane's first few fields whose parts add up to a level.
spec fn overflow(fields: [Field], count: Int, a: [Vector], b: [Vector], steps: Int, k: Int) -> Int {
  require 0 <= count <= fields.size, count <= a.size, count <= b.size, 0 <= k < lanes

  if count == 0 { return 0 }
  f = count - 1
  overflow(fields, f, a, b, steps, k)
    + if a[f][k] +% b[f][k] >= steps { fields[f].units[k] } else { 0 }
}

spec fn parts_left(a: u16, b: u16, steps: Int) -> Int {
  (a +% b) - if a +% b >= steps { steps } else { 0 }
}

spec fn VectorStride.is_sum(
  self,
  a: VectorStride<n>,
  b: VectorStride<n>,
  fields: [Field; n],
  steps: Int,
) -> Bool {
  (every k in 0..lanes {
    @wholes[k]
      == wrapped(a.wholes[k] + b.wholes[k] + overflow(fields, n, a.parts, b.parts, steps, k))
  })
    and every f in 0..n {
      every k in 0..lanes {
        @parts[f][k] == parts_left(a.parts[f][k], b.parts[f][k], steps)
      }
    }
}

proof fn gains_add(
  fields: [Field],
  count: Int,
  width: EvenLength,
  first: [Vector],
  a: Int,
  second: [Vector],
  b: Int,
  k: Int,
) {
  require 0 <= count <= fields.size,
    count <= first.size,
    count <= second.size,
    a >= 0,
    b >= 0,
    0 <= k < lanes
  require every f in 0..count {
    first[f][k] == fields[f].parts(width, a, k) and second[f][k] == fields[f].parts(width, b, k)
  }

  claim gain(fields, count, width, a + b, k)
    == gain(fields, count, width, a, k)
      + gain(fields, count, width, b, k)
      + overflow(fields, count, first, second, width - 1, k)

  if count > 0 {
    gains_add(fields, count - 1, width, first, a, second, b, k)
    field_strides_add(fields[count - 1], width, a, b, k)
  }
}

proof fn strides_add<n>(
  fields: [Field; n],
  width: EvenLength,
  first: VectorStride<n>,
  a: Int,
  second: VectorStride<n>,
  b: Int,
) {
  require a >= 0, b >= 0, first.spans(fields, width, a), second.spans(fields, width, b)

  spec sum = first.plus(second, fields, LaneParts(width - 1))
  claim sum.spans(fields, width, a + b)

  prove every k in 0..lanes { sum.wholes[k] == wrapped(gain(fields, n, width, a + b, k)) } by {
    gains_add(fields, n, width, first.parts, a, second.parts, b, k)
  }

  prove every f in 0..n {
    every k in 0..lanes { sum.parts[f][k] == fields[f].parts(width, a + b, k) }
  } by {
    field_strides_add(fields[f], width, a, b, k)
  }
}

// Places

// Whether these are the words of the vector that starts in this column.
spec fn is_vector_at(
  words: Vector,
  fields: [Field],
  width: EvenLength,
  first: Vector,
  column: Int,
) -> Bool {
  every k in 0..lanes {
    words[k] == wrapped(first[k] + rise(fields, fields.size, width, column, k))
  }
}

spec fn VectorPlace.is_at(
  self,
  fields: [Field; n],
  width: EvenLength,
  first: Vector,
  column: Int,
) -> Bool {
  is_vector_at(@words, fields, width, first, column) and every f in 0..n {
    every k in 0..lanes { @slack[f][k] == fields[f].slack(width, column, k) }
  }
}

// The units of those of a lane's first few fields that reach their next level.
spec fn carries(fields: [Field], count: Int, slack: [Vector], parts: [Vector], k: Int) -> Int {
  require 0 <= count <= fields.size, count <= slack.size, count <= parts.size, 0 <= k < lanes

  if count == 0 { return 0 }
  f = count - 1
  carries(fields, f, slack, parts, k)
    + if is_short(slack[f][k], parts[f][k]) { fields[f].units[k] } else { 0 }
}

spec fn slack_left(slack: u16, parts: u16, steps: Int) -> Int {
  wrapped(slack - parts + if is_short(slack, parts) { steps } else { 0 })
}

proof fn rise_advances(
  fields: [Field],
  count: Int,
  width: EvenLength,
  slack: [Vector],
  column: Int,
  parts: [Vector],
  length: Int,
  k: Int,
) {
  require 0 <= count <= fields.size,
    count <= slack.size,
    count <= parts.size,
    column >= 0,
    length >= 0,
    0 <= k < lanes
  require every f in 0..count {
    slack[f][k] == fields[f].slack(width, column, k)
      and parts[f][k] == fields[f].parts(width, length, k)
  }

  claim rise(fields, count, width, column + length, k)
    == rise(fields, count, width, column, k)
      + gain(fields, count, width, length, k)
      + carries(fields, count, slack, parts, k)

  if count > 0 {
    rise_advances(fields, count - 1, width, slack, column, parts, length, k)
    field_advances(fields[count - 1], width, column, length, k)
  }
}

proof fn vector_advances<n>(
  fields: [Field; n],
  width: EvenLength,
  first: Vector,
  place: VectorPlace<n>,
  column: Int,
  stride: VectorStride<n>,
  length: Int,
) {
  require column >= 0, length >= 0
  require place.is_at(fields, width, first, column), stride.spans(fields, width, length)

  spec (words, slack) =
    (place.words_after(stride, fields), place.slack_after(stride, LaneParts(width - 1)))
  claim VectorPlace { words, slack }.is_at(fields, width, first, column + length)

  prove every k in 0..lanes {
    words[k] == wrapped(first[k] + rise(fields, n, width, column + length, k))
  } by {
    rise_advances(fields, n, width, place.slack, column, stride.parts, length, k)
  }

  prove every f in 0..n {
    every k in 0..lanes { slack[f][k] == fields[f].slack(width, column + length, k) }
  } by {
    field_advances(fields[f], width, column, length, k)
  }
}

// What `Plan.new` has worked out.
spec fn Plan.is_ready(
  self,
  format: Format,
  width: EvenLength,
  first: Vector,
  last: Vector,
) -> Bool {
  @steps == width - 1
    and (every k in 0..lanes { @sums[k] == first[k] +% last[k] })
    and @start.is_at(@fields, width, first, 0)
    and every j in 0..vectors_per_pass {
      @strides[j].spans(@fields, width, (j + 1) * columns_per_vector(format))
    }
}
