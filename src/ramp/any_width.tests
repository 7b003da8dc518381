import ../pixel { Color, black, white }
import ./helpers { agrees_with_dividing }

fn is_right(format: Format, width: Length, from: Color, to: Color) -> Bool {
  agrees_with_dividing(format, width, from, to, (line, start, end) => {
    fill(edit line, format, width, start, end)
  })
}

test "the steepest ramps can end anywhere in a block" {
  (from, to) = (Color { ..white, green: 0 }, Color { ..black, green: 254 })
  expect is_right(each(Format.all), each(1..=3 * block_size), from, to)
}

test "ramps with pixels halfway between two levels, and one that's too wide for even_width" {
  (from, to) = (Color { red: 9, green: 0, blue: 255 }, Color { red: 0, green: 9, blue: 0 })
  expect is_right(each(Format.all), each(1081, 3571, 26_448), from, to)
}

test "any ramp" (format: Format, extra: u8, from: Color, to: Color) {
  expect is_right(format, 1 + Int(extra), from, to)
}
