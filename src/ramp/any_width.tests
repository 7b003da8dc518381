import ../pixel { Color, black, white }

// Compares a line with one that's worked out by dividing, a pixel at a time.
fn agrees_with_dividing(format: Format, width: Length, from: Color, to: Color) -> Bool {
  (start, end) = (format.levels(from), format.levels(to))
  var fast = List.filled(width * format.pixel_size, u8(0xa5))
  var plain = copy fast
  fill(edit fast, format, width, start, end)
  for x in 0..width {
    format.store(edit plain, x, exact.pixel_for(format, start, end, width, x))
  }

  fast == plain
}

test "the steepest ramps can end anywhere in a block" {
  (from, to) = (Color { ..white, green: 0 }, Color { ..black, green: 254 })
  expect agrees_with_dividing(each(Format.all), each(1..=3 * block_size), from, to)
}

test "ramps with pixels halfway between two levels, and one that's too wide for even_width" {
  (from, to) = (Color { red: 9, green: 0, blue: 255 }, Color { red: 0, green: 9, blue: 0 })
  expect agrees_with_dividing(each(Format.all), each(1081, 3571, 26_448), from, to)
}

test "any ramp" (format: Format, extra: u8, from: Color, to: Color) {
  expect agrees_with_dividing(format, 1 + Int(extra), from, to)
}
