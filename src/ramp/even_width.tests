import ../pixel { Color, black, white }
import ../ramp { Ramp }
import ./helpers { agrees_with_dividing }

fn is_right(ramp: Ramp, format: Format, width: EvenLength) -> Bool {
  agrees_with_dividing(format, width, ramp.start, ramp.end, (line, start, end) => {
    fill(edit line, format, width, start, end)
  })
}

fn min_width(format: Format) -> Int { min_size.ceil_div(format.pixel_size).round_up(2) }

const mixed = Ramp {
  start: Color { red: 230, green: 40, blue: 150 },
  end: Color { red: 20, green: 210, blue: 90 },
}

test "the two halves meet wherever in a pass the middle falls" {
  format = each(Format.all)
  width = min_width(format) + 2 * each(0..130)
  expect is_right(mixed, format, width)
}

test "the usual ramps at the usual widths" {
  ramp = each(
    mixed,
    Ramp { start: black, end: white },
    Ramp { start: Color { ..black, red: 255 }, end: black },
    Ramp { start: Color { ..black, green: 255 }, end: black },
    Ramp { start: Color { ..black, blue: 255 }, end: black },
  )

  expect is_right(ramp, each(Format.all), each(1366, 1920))
}

test "the steepest and the widest ramps" {
  format = each(Format.all)
  ramp = Ramp { start: Color { ..white, green: 0 }, end: Color { ..black, green: 254 } }
  expect is_right(ramp, format, each(min_width(format), 7680, max_length))
}

test "channels that move equally far, either way, or stay still" {
  ends = [(u8(8), u8(247)), (247, 8), (100, 100)]
  (red, green, blue) = (ends[each(0..3)], ends[each(0..3)], ends[each(0..3)])
  ramp = Ramp {
    start: Color { red: red.0, green: green.0, blue: blue.0 },
    end: Color { red: red.1, green: green.1, blue: blue.1 },
  }

  expect is_right(ramp, each(Format.all), 334)
}

test "any ramp" (ramp: Ramp, format: Format, extra: u8) {
  expect is_right(ramp, format, min_width(format) + 2 * Int(extra))
}
