// Tries every level, and keeps the last of those that are nearest to the straight line.
fn search(start: Level, end: Level, length: Length, at: Position) -> Int {
  steps = max(length - 1, 1)
  ideal = start * steps + (Int(end) - start) * at
  var best = 0
  for level in 0..256 {
    if (level * steps - ideal).abs() <= (best * steps - ideal).abs() { best = level }
  }

  best
}

test "a level is the nearest, at any length" (
  start: Level,
  end: Level,
  length: Length,
  at: Position,
) {
  expect level_for(start, end, length, at % length) == search(start, end, length, at % length)
}

// These are the pixels that come closest to halfway between two levels. At an odd length, some are
// exactly halfway.
test "a level is the nearest where rounding is hardest" {
  length = each(1081, 1366, 3571, 7680, 16_382, 16_384, 26_448)
  span = Level(each(128, 251, 254, 255))
  (start, end) =
    each((Level(0), span), (Level(255), Level(255 - span)), (Level(255 - span), Level(255)))

  steps = length - 1
  for at in 0..length {
    if (2 * (span * at % steps) - steps).abs() <= 40 {
      expect level_for(start, end, length, at) == search(start, end, length, at)
    }
  }
}
