// Why floats give the same level as exact.stet's whole numbers do.
//
// The straight line is at least 2^-15 from halfway between two levels. Rounding the step uses up
// under half of that. The product and the sum round too, but never past a number that an F32 holds
// exactly, and an F32 holds each multiple of 2^-16 in a channel's range.

part of ramp

// A Gradient's product is at most this far from a whole number of levels.
const max_offset: F32 = 0.5 - 1.0 / 65_536.0

// The prover takes the worst case of every rounding, so it can't tell when there is none. The build
// finds that out by trying every case, as it tests this type's `where` on the constant below.
data ExactFloats { positions: Size, levels: Size }
  where positions <= exact.max_length
    and levels <= 256
    and (every at in 0..positions { F64(F32(i32(at))) == F64(at) })
    and every start in 0..levels {
      every level in 0..levels {
        lands_on(Level(start), Level(level), -max_offset)
          and lands_on(Level(start), Level(level), max_offset)
      }
    }

const exact_floats = ExactFloats { positions: exact.max_length, levels: 256 }

// Whether the distance from the start to a level is exact, with an offset too, and gives that
// level.
fn lands_on(start: Level, level: Level, offset: F32) -> Bool {
  distance = F32(level) - F32(start)
  F64(distance) == F64(level) - F64(start)
    and F64(distance + offset) == F64(distance) + F64(offset)
    and (F32(start) + 0.5 + (distance + offset)).to_int_clamped(0, 255) == level
}

proof fn position_is_exact(floats: ExactFloats, at: Position) {
  require at < floats.positions
  claim F64(F32(i32(at))) == F64(at)
}

proof fn distance_is_exact(floats: ExactFloats, start: Level, level: Level) {
  require floats.levels == 256
  claim lands_on(start, level, -max_offset) and lands_on(start, level, max_offset)
}

// The margin of `exact.is_nearest`, in floats.
proof fn line_is_near(start: Level, end: Level, level: Level, steps: Position, at: Position) {
  require 1 <= steps < exact.max_length, at <= steps
  require exact.is_nearest(level, start, end, steps + 1, at)

  spec rise = (F64(end) - F64(start)) * F64(at) / F64(steps)
  claim (rise - (F64(level) - F64(start))).abs() <= 0.5 - 3.051e-5

  spec (span, distance) = (Int(end) - start, Int(level) - start)
  prove (F64(span * at) - (F64(end) - F64(start)) * F64(at)).abs() <= 1e-7
  prove (F64(distance * steps) - (F64(level) - F64(start)) * F64(steps)).abs() <= 1e-7
  prove (F64(span * at) - F64(distance * steps)).abs() <= F64(steps) / 2.0 - 0.499_999
}

// Rounding the step moves the line by at most 255 * 2^-24.
proof fn step_is_near(span: F32, steps: F32, at: F32) {
  require span.abs() <= 255.0, 1.0 <= steps <= 16_383.0, 0.0 <= at <= steps
  claim (span / steps).abs() <= 256.0
  claim (F64(span / steps) * F64(at) - F64(span) * F64(at) / F64(steps)).abs() <= 1.521e-5
}

proof fn product_stays_between(step: F32, at: F32, low: F32, high: F32) {
  require step.abs() <= 256.0, 0.0 <= at <= 16_383.0, low.abs() <= 256.0, high.abs() <= 256.0
  require F64(low) + 1e-9 < F64(step) * F64(at) < F64(high) - 1e-9
  claim low <= step * at <= high
}

// The two errors together are less than the largest offset.
proof fn errors_fit(product: F64, rise: F64, distance: F64, low: F64, high: F64) {
  require distance.abs() <= 256.0
  require (rise - distance).abs() <= 0.5 - 3.051e-5, (product - rise).abs() <= 1.521e-5
  require low == distance + F64(-max_offset), high == distance + F64(max_offset)
  claim low + 1e-9 < product < high - 1e-9
}

proof fn rounding_keeps_order(origin: F32, low: F32, high: F32) {
  require 0.0 <= origin <= 256.0, -256.0 <= low <= high <= 256.0
  claim (origin + low).to_int_clamped(0, 255) <= (origin + high).to_int_clamped(0, 255)
}

proof fn channel_is_exact(start: Level, end: Level, length: EvenLength, at: Position) {
  require at < length
  claim channel(start, end, length, at) == exact.level_for(start, end, length, at)

  spec level = exact.level_for(start, end, length, at)
  spec (span, distance) = (F32(end) - F32(start), F32(level) - F32(start))
  spec (steps, done) = (F32(i32(length - 1)), F32(i32(at)))
  spec (low, high) = (distance + -max_offset, distance + max_offset)
  position_is_exact(exact_floats, at)
  position_is_exact(exact_floats, length - 1)
  distance_is_exact(exact_floats, start, end)
  distance_is_exact(exact_floats, start, level)
  line_is_near(start, end, level, length - 1, at)
  step_is_near(span, steps, done)
  errors_fit(
    F64(span / steps) * F64(done),
    F64(span) * F64(done) / F64(steps),
    F64(distance),
    F64(low),
    F64(high),
  )
  product_stays_between(span / steps, done, low, high)
  rounding_keeps_order(F32(start) + 0.5, low, span / steps * done)
  rounding_keeps_order(F32(start) + 0.5, span / steps * done, high)
}

proof fn pixel_is_exact(ramp: Ramp, format: Format, length: EvenLength, at: Position) {
  require at < length

  spec (start, end) = (format.levels(ramp.start), format.levels(ramp.end))
  claim ramp.pixel_for(format, length, at) == exact.pixel_for(format, start, end, length, at)

  channel_is_exact(start.red, end.red, length, at)
  channel_is_exact(start.green, end.green, length, at)
  channel_is_exact(start.blue, end.blue, length, at)
}
