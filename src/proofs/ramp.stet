// Why the rounding of floats doesn't spoil a ramp, one channel at a time.

part of ramp

// What a Gradient works out for one channel, before it rounds down.
spec fn unrounded(start: u8, end: u8, length: Length, at: Position) -> F32 {
  (F32(start) + 0.5) + (F32(end) - F32(start)) / F32(i32(max(length - 1, 1))) * F32(i32(at))
}

spec fn channel(start: u8, end: u8, length: Length, at: Position) -> Int {
  unrounded(start, end, length, at).to_int_clamped(0, 255)
}

proof fn channel_stays_in_range(start: u8, end: u8, length: Length, at: Position) {
  require at < length
  claim min(start, end) <= channel(start, end, length, at) <= max(start, end)

  prove F32(min(start, end)) + 0.4
      <= unrounded(start, end, length, at)
      <= F32(max(start, end)) + 0.6 by {
    cases start <= end
  }
}
