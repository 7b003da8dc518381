// Fills a horizontal ramp of even width, a vector at a time, by adding and comparing.
// any_width.stet is slower, but takes every width.
//
// In column x, a channel is (span * x + steps / 2) / steps levels from its start, where `span` is
// the distance between its ends and `steps` is the width less one. Each lane keeps track of that
// division's remainder, as Bresenham's line algorithm does. No pixel is halfway between two levels,
// so the ramp's right half is its left half reflected, and only the left half is worked out.
//
// A lane is one 16-bit word of the line, which is an RGB565 pixel or two bytes of another format.
// The channels in it are its fields. A field that falls is given a negative step, so the arithmetic
// on words is meant to wrap. Every field of a finished word is in range.
//
// The proof has four parts, in this order: the line that's wanted, that a lane's fields add up to
// it, that the strides keep each field where dividing would put it, and that the stores cover the
// line.

part proofs/even_width/line
part proofs/even_width/fields
part proofs/even_width/strides
part proofs/even_width/reflection

import ../pixel { Format, Level, Levels, Position, same_pixels_same_bytes }
import ../vector {
  Vector, byte_of, lanes, prefetch_distance, solid_vector, store_vector, vector_size,
}
import ./exact
import ./target { Target }

// With an even length, a ramp has an odd number of steps, so no pixel lies halfway between two
// levels. Up to this length, a lane's remainders fit in 16 bits.
const max_length = 16_384
pub type EvenLength = Int where 2 <= it <= max_length and it % 2 == 0
type EvenTarget = Target where 2 <= it.width <= max_length and it.width % 2 == 0

const zeros: Vector = [0; lanes]

// The remainders are only updated once in this many vectors.
const vectors_per_pass = 4

// A pass that starts at the middle of the line has to fit in it.
pub const min_size = 2 * vectors_per_pass * vector_size

// The version to read. `fill` writes the same bytes.
fn plain_fill(edit line: [u8], format: Format, width: EvenLength, start: Levels, end: Levels) {
  require line.size == width * format.pixel_size, line.size >= min_size
  proved require format.has_levels(start), format.has_levels(end)
  claim every x in 0..width {
    format.pixel_at(line, x) == exact.pixel_for(format, start, end, width, x)
  }

  for x in 0..width {
    format.store(edit line, x, exact.pixel_for(format, start, end, width, x))
  }
}

pub simd fn fill(edit line: [u8], format: Format, width: EvenLength, start: Levels, end: Levels) {
  require line.size == width * format.pixel_size, line.size >= min_size
  proved require format.has_levels(start), format.has_levels(end)
  claim same as plain_fill

  // What the plain loop has written after each pass.
  prove every done in 0..width + 1 {
    every x in 0..done {
      format.pixel_at(plain_fill.after(done).line, x)
        == exact.pixel_for(format, start, end, width, x)
    }
  }

  (first, last) = (solid_vector(format, format.pack(start)), solid_vector(format, format.pack(end)))
  (low, high) = (low_byte_columns[Int(format)], high_byte_columns[Int(format)])
  target: ProofOnly<EvenTarget> = proof_only(Target(format, width, start, end))

  // With the format fixed in each call of `run`, a vector is reflected by one shuffle.
  if moves_as_one(format, start, end) is some(span) {
    next = solid_vector(format, format.pack(step_toward(start, end)))
    proof whole_draws(target, span)
    plan = Plan.new(format, width, first, last, [Field.whole(first, next, span, low, high)])
    match format {
      :rgb565 => plan.run(edit line, :rgb565, target)
      :rgb888 => plan.run(edit line, :rgb888, target)
      :xrgb8888 => plan.run(edit line, :xrgb8888, target)
    }
  } else if format is :rgb565 {
    blue = Field.of(first, last, 0, 31, low)
    green = Field.of(first, last, 5, 63, low)
    red = Field.of(first, last, 11, 31, low)
    proof channels_draw(target)
    Plan.new(format, width, first, last, [blue, green, red]).run(edit line, :rgb565, target)
  } else {
    bytes = [Field.of(first, last, 0, 255, low), Field.of(first, last, 8, 255, high)]
    proof bytes_draw(target)
    plan = Plan.new(format, width, first, last, bytes)
    if format is :rgb888 {
      plan.run(edit line, :rgb888, target)
    } else {
      plan.run(edit line, :xrgb8888, target)
    }
  }

  proof bytes_show_pixels(target, line)
  proof same_pixels_same_bytes(format, width, line, plain_fill.after(width).line)
}

// If a word's moving channels always change together, they can be one field, and this returns its
// span. That's so when they move equally far, unless the word has bytes of two pixels.
inline fn moves_as_one(format: Format, start: Levels, end: Levels) -> Span? {
  (red, green, blue) =
    (span_of(start.red, end.red), span_of(start.green, end.green), span_of(start.blue, end.blue))
  span = max(red, max(green, blue))
  is_one = if format is :rgb888 {
    red + green + blue == span
  } else {
    (red == 0 or red == span) and (green == 0 or green == span) and (blue == 0 or blue == span)
  }

  if is_one { span } else { none }
}

inline fn span_of(start: Level, end: Level) -> Span { Span(max(start, end) - min(start, end)) }

// Moves each channel one level, unless it's at its end.
inline fn step_toward(start: Levels, end: Levels) -> Levels {
  Levels {
    red: level_toward(start.red, end.red),
    green: level_toward(start.green, end.green),
    blue: level_toward(start.blue, end.blue),
  }
}

inline fn level_toward(start: Level, end: Level) -> Level {
  if start < end { start + 1 } else if start > end { start - 1 } else { start }
}

// Fields

type Span = u16 where it <= 255
type Column = u16 where it <= lanes

// For each format, the column that each lane's low or high byte has in the line's first vector.
const low_byte_columns = columns_of(0)
const high_byte_columns = columns_of(1)

fn columns_of(byte: Int) -> [[Column; lanes]; 3] {
  require 0 <= byte <= 1

  var columns = [[Column(0); lanes]; 3]
  for format in Format.all {
    for k in 0..lanes {
      columns[Int(format)][k] = Column((2 * k + byte) / format.pixel_size)
    }
  }

  columns
}

// One field of each lane. A unit is what's added to the word to move the field a level toward its
// end.
data Field { spans: [Span; lanes], units: Vector, columns: [Column; lanes] }

inline fn Field.of(
  first: Vector,
  last: Vector,
  shift: Int,
  mask: Span,
  columns: [Column; lanes],
) -> Field {
  require 0 <= shift < 16
  claim result.columns == columns
  claim every k in 0..lanes {
    result.moves(k, (first[k] >> shift) & mask, (last[k] >> shift) & mask, u16(1) << shift)
  }

  var field = Field { spans: [0; lanes], units: [0; lanes], columns }
  for k in 0..lanes {
    (from, to) = ((first[k] >> shift) & mask, (last[k] >> shift) & mask)
    field.spans[k] = max(from, to) - min(from, to)
    field.units[k] = if from <= to { u16(1) << shift } else { 0 -% (u16(1) << shift) }
  }

  field
}

// Each word as a single field, given a vector of the color that's one level along the ramp.
inline fn Field.whole(
  first: Vector,
  next: Vector,
  span: Span,
  low: [Column; lanes],
  high: [Column; lanes],
) -> Field {
  claim every k in 0..lanes {
    result.spans[k] == span
      and result.units[k] == next[k] -% first[k]
      and result.columns[k] == if result.units[k] % 0x100 != 0 { low[k] } else { high[k] }
  }

  var field = Field { spans: [span; lanes], units: zeros, columns: low }
  for k in 0..lanes {
    field.units[k] = next[k] -% first[k]
    field.columns[k] = if field.units[k] & 0xff != 0 { low[k] } else { high[k] }
  }

  field
}

// Moving along the line

// A fraction of a level is counted in parts, of which a level has `steps`. What's left over in a
// lane is always fewer than that, so a sum of two such counts is under 2^15.
type LaneParts = u16 where it < max_length

// A vector, and how many more parts each field can take without reaching its next level.
data VectorPlace<n> { words: Vector, slack: [Vector; n] }

// How far some number of columns moves a lane: by whole levels, which are given as one change to
// its word, and by some parts for each field.
data VectorStride<n> { wholes: Vector, parts: [Vector; n] }

// What's worked out once for a line, before any of it is written.
data Plan<n> {
  steps: LaneParts,
  fields: [Field; n],
  // A word and its reflection add up to this.
  sums: Vector,
  start: VectorPlace<n>,
  // For one vector, and two vectors, and so on.
  strides: [VectorStride<n>; vectors_per_pass],
}

// A vector begins with a whole pixel. So RGB888's vectors overlap by a byte.
inline fn columns_per_vector(format: Format) -> Column {
  match format {
    :rgb565 => vector_size / 2
    :rgb888 => vector_size / 3
    :xrgb8888 => vector_size / 4
  }
}

inline fn Plan.new<n>(
  format: Format,
  width: EvenLength,
  first: Vector,
  last: Vector,
  fields: [Field; n],
) -> Plan<n> {
  claim result.fields == fields and result.is_ready(format, width, first, last)

  steps = LaneParts(width - 1)
  var sums = first
  for k in 0..lanes { sums[k] +%= last[k] }

  start = VectorPlace.first(fields, width, first)
  length = columns_per_vector(format)
  var strides = [VectorStride.of(fields, width, length); vectors_per_pass]
  for j in 1..vectors_per_pass {
    invariant every i in 0..j { strides[i].spans(fields, width, (i + 1) * length) }

    proof strides_add(fields, width, strides[j - 1], j * length, strides[0], length)
    strides[j] = strides[j - 1].plus(strides[0], fields, steps)
  }

  Plan { steps, fields, sums, start, strides }
}

// The line's first vector, given a vector of the start color.
inline fn VectorPlace.first(
  fields: [Field; n],
  width: EvenLength,
  first: Vector,
) -> VectorPlace<n> {
  claim result.is_at(fields, width, first, 0)

  steps = LaneParts(width - 1)
  var words = first, slack = [zeros; n]
  for f in 0..n {
    invariant every k in 0..lanes { words[k] == wrapped(first[k] + rise(fields, f, width, 0, k)) }

    spec before = words
    for k in 0..lanes {
      invariant every i in 0..lanes {
        words[i] == if i < k { wrapped(before[i] + fields[f].rise(width, 0, i)) } else { before[i] }
      }

      invariant every i in 0..k { slack[f][i] == fields[f].slack(width, 0, i) }

      (levels, rest) =
        divide_by_inverse(fields[f].spans[k] * fields[f].columns[k] + steps / 2, steps)
      proof field_starts(fields[f], width, k, levels, rest)
      words[k] +%= levels *% fields[f].units[k]
      slack[f][k] = (steps - 1) -% rest
    }
  }

  VectorPlace { words, slack }
}

inline fn VectorStride.of(
  fields: [Field; n],
  width: EvenLength,
  length: Column,
) -> VectorStride<n> {
  claim result.spans(fields, width, length)

  steps = LaneParts(width - 1)
  var wholes = zeros, parts = [zeros; n]
  for f in 0..n {
    invariant every k in 0..lanes { wholes[k] == wrapped(gain(fields, f, width, length, k)) }

    spec before = wholes
    for k in 0..lanes {
      invariant every i in 0..lanes {
        wholes[i]
          == if i < k { wrapped(before[i] + fields[f].gain(width, length, i)) } else { before[i] }
      }

      invariant every i in 0..k { parts[f][i] == fields[f].parts(width, length, i) }

      (levels, rest) = divide_by_inverse(fields[f].spans[k] * length, steps)
      proof field_strides(fields[f], width, length, k, levels, rest)
      wholes[k] +%= levels *% fields[f].units[k]
      parts[f][k] = rest
    }
  }

  VectorStride { wholes, parts }
}

// One stride and then another.
inline fn VectorStride.plus(
  self,
  other: VectorStride<n>,
  fields: [Field; n],
  steps: LaneParts,
) -> VectorStride<n> {
  claim result.is_sum(self, other, fields, steps)

  var wholes = @wholes, parts = @parts
  for k in 0..lanes { wholes[k] +%= other.wholes[k] }
  for f in 0..n {
    for k in 0..lanes {
      sum = @parts[f][k] +% other.parts[f][k]
      wholes[k] +%= if sum >= steps { fields[f].units[k] } else { 0 }
      parts[f][k] = sum - if sum >= steps { steps } else { 0 }
    }
  }

  VectorStride { wholes, parts }
}

// The vector that's a stride further on.
inline fn VectorPlace.words_after(self, stride: VectorStride<n>, fields: [Field; n]) -> Vector {
  claim every k in 0..lanes {
    result[k] == wrapped(@words[k] + stride.wholes[k] + carries(fields, n, @slack, stride.parts, k))
  }

  var words = @words
  for k in 0..lanes { words[k] +%= stride.wholes[k] }
  for f in 0..n {
    invariant every k in 0..lanes {
      words[k]
        == wrapped(@words[k] + stride.wholes[k] + carries(fields, f, @slack, stride.parts, k))
    }

    for k in 0..lanes {
      words[k] +%= if is_short(@slack[f][k], stride.parts[f][k]) { fields[f].units[k] } else { 0 }
    }
  }

  words
}

// A field that reaches its next level gets that level's parts, which undo the wrap below zero.
inline fn VectorPlace.slack_after(self, stride: VectorStride<n>, steps: LaneParts) -> [Vector; n] {
  claim every f in 0..n {
    every k in 0..lanes {
      result[f][k] == slack_left(@slack[f][k], stride.parts[f][k], steps)
    }
  }

  var slack = @slack
  for f in 0..n {
    for k in 0..lanes {
      parts = stride.parts[f][k]
      slack[f][k] = @slack[f][k] -% parts +% if is_short(@slack[f][k], parts) { steps } else { 0 }
    }
  }

  slack
}

// Writes vectors from both ends of the line, until they have met.
inline fn Plan.run(self, edit line: [u8], format: Format, target: ProofOnly<EvenTarget>) {
  spec width = target.width
  spec first = target.solid(target.start)
  require line.size >= min_size
  proved require format == target.format, line.size == target.size()
  proved require @is_ready(format, width, first, target.solid(target.end)),
    target.is_drawn_by(@fields)
  claim every i in 0..line.size { line[i] == target.line_byte(i) }

  // How many bytes, and how many columns, each vector starts after the one before.
  pitch = Int(columns_per_vector(format)) * format.pixel_size
  spec length = Int(columns_per_vector(format))

  var place = @start, at: Size = 0
  spec var column = 0
  while 2 * at < line.size {
    invariant column >= 0 and at == column * format.pixel_size

    // The prover would find this by itself, but it's the reason that the claim holds.
    invariant place.is_at(@fields, width, first, column) and target.is_written(line, at)

    var words = place.words
    for j in 0..vectors_per_pass {
      invariant is_vector_at(words, @fields, width, first, column + j * length)
      invariant target.is_written(line, at + j * pitch)

      proof vector_is_right(target, @fields, words, @sums, column + j * length)
      store_both(edit line, format, at + j * pitch, words, @sums, target)
      proof vector_advances(@fields, width, first, place, column, @strides[j], (j + 1) * length)
      words = place.words_after(@strides[j], @fields)
    }

    proof vector_advances(
      @fields,
      width,
      first,
      place,
      column,
      @strides[vectors_per_pass - 1],
      vectors_per_pass * length,
    )
    place = VectorPlace { words, slack: place.slack_after(@strides[vectors_per_pass - 1], @steps) }
    at += vectors_per_pass * pitch
    spec column += vectors_per_pass * length
  }

  // Each reflected vector has mended the first byte of the one before. That leaves the last one's.
  if format is :rgb888 {
    proof red_is_reflected(target, @sums[1], column)
    line[line.size - 1 - at] = u8.wrap(@sums[1]) -% line[at + 2]
  }
}

// Whether a field reaches its next level. Both numbers are under 2^15, and without AVX-512 only a
// signed comparison is a single instruction.
inline fn is_short(slack: u16, parts: u16) -> Bool { i16.wrap(slack) < i16.wrap(parts) }

// Writes a vector `at` bytes from the start of the line, and its reflection as far from the end.
inline fn store_both(
  edit line: [u8],
  format: Format,
  at: Size,
  words: Vector,
  sums: Vector,
  target: ProofOnly<EvenTarget>,
) {
  require at + vector_size <= line.size
  proved require format == target.format, line.size == target.size(), target.is_written(line, at)
  proved require target.has_bytes(words, at), target.has_reflection(words, sums, at)
  claim target.is_written(line, at + columns_per_vector(format) * format.pixel_size)

  far = line.size - vector_size - at
  line.prefetch(at + prefetch_distance)
  line.prefetch(far - prefetch_distance)

  store_reflection(edit line, format, far, words, sums)
  store_vector(edit line, at, words)
}

inline fn store_reflection(
  edit line: [u8],
  format: Format,
  far: Size,
  words: Vector,
  sums: Vector,
) {
  require far + vector_size <= line.size
  claim every i in 0..line.size {
    line[i]
      == if far <= i < far + vector_size {
        reflected_byte(format, words, sums, i - far)
      } else {
        (old line)[i]
      }
  }

  var opposite = sums
  for k in 0..lanes { opposite[k] -%= words[k] }
  match format {
    :rgb565 => for k in 0..lanes { line.store_le16(far + 2 * k, opposite[lanes - 1 - k]) }
    :xrgb8888 => for k in 0..lanes { line.store_le16(far + 2 * k, opposite[k ^ (lanes - 2)]) }
    :rgb888 => store_vector(edit line, far, reversed_rgb888(opposite))
  }
}

// The 21 whole pixels go last. The byte before them is a red that this vector doesn't have.
//
// Without AVX2 there's no shuffle of bytes. But each low byte comes from a high one, and each high
// byte from a low one, so two shuffles of words will do.
inline fn reversed_rgb888(vector: Vector) -> Vector {
  claim every i in 0..vector_size { byte_of(result, i) == byte_of(vector, source(:rgb888, i)) }

  var for_low = zeros, for_high = zeros, words = zeros
  for k in 0..lanes { for_low[k] = vector[source_rgb888(2 * k) / 2] }
  for k in 0..lanes { for_high[k] = vector[source_rgb888(2 * k + 1) / 2] }
  for k in 0..lanes { words[k] = (for_low[k] >> 8) | (for_high[k] <<% 8) }
  words
}

// Which byte goes to byte number `i`.
inline fn source_rgb888(i: Int) -> Int {
  require 0 <= i < vector_size

  if i == 0 { 1 } else { (20 - (i - 1) / 3) * 3 + (i - 1) % 3 }
}

// Returns the quotient and the remainder. Vectors can't divide, but they can multiply by the
// inverse, which gives the quotient or one less.
inline fn divide_by_inverse(parts: u16, steps: LaneParts) -> (u16, u16) {
  require steps >= 1
  claim result.0 == parts / steps, result.1 == parts % steps

  levels = u16((u32(parts) * u32(0xffff / steps)) >> 16)
  rest = parts -% levels *% steps
  (levels + u16(rest >= steps), rest - if rest >= steps { steps } else { 0 })
}
