// Why the rounding of floats doesn't spoil a ramp, one channel at a time.

part of ramp

// What a Gradient works out for one channel, before it rounds down.
spec fn unrounded(start: Level, end: Level, length: Length, at: Position) -> F32 {
  (F32(start) + 0.5) + (F32(end) - F32(start)) / F32(i32(max(length - 1, 1))) * F32(i32(at))
}

pub spec fn channel(start: Level, end: Level, length: Length, at: Position) -> Int {
  unrounded(start, end, length, at).to_int_clamped(0, 255)
}

pub proof fn channel_stays_in_range(start: Level, end: Level, length: Length, at: Position) {
  require at < length
  claim min(start, end) <= channel(start, end, length, at) <= max(start, end)

  prove F32(min(start, end)) + 0.4
      <= unrounded(start, end, length, at)
      <= F32(max(start, end)) + 0.6 by {
    cases start <= end
  }
}

pub proof fn channel_reaches_its_ends(start: Level, end: Level, length: Length) {
  claim channel(start, end, length, 0) == start
  claim if length >= 2 { channel(start, end, length, length - 1) == end }

  prove F32(start) + 0.4 <= unrounded(start, end, length, 0) <= F32(start) + 0.6
  prove if length >= 2 {
    F32(end) + 0.4 <= unrounded(start, end, length, length - 1) <= F32(end) + 0.6
  }
}

pub proof fn channel_is_monotonic(
  start: Level,
  end: Level,
  length: Length,
  earlier: Position,
  later: Position,
) {
  require earlier <= later < length
  claim if start <= end {
    channel(start, end, length, earlier) <= channel(start, end, length, later)
  }

  claim if start >= end {
    channel(start, end, length, earlier) >= channel(start, end, length, later)
  }

  prove if start <= end {
    unrounded(start, end, length, earlier) <= unrounded(start, end, length, later)
  }

  prove if start >= end {
    unrounded(start, end, length, earlier) >= unrounded(start, end, length, later)
  }
}

pub proof fn channel_is_straight(start: Level, end: Level, length: Length, at: Position) {
  require length >= 2, at < length

  spec ideal = F64(start) + (F64(end) - F64(start)) * F64(at) / F64(length - 1)
  claim (F64(channel(start, end, length, at)) - ideal).abs() <= 0.501

  prove 0.4 <= unrounded(start, end, length, at) <= 255.6
  prove (F64(unrounded(start, end, length, at)) - 0.5 - ideal).abs() <= 0.0005
}
