import ./pixel { Color }

// Paints a run with a margin on each side, the fast way and the plain way.
fn paints_like_the_plain_loop(format: Format, start: u16, length: u16, color: Color) -> Bool {
  end = Int(start) + length
  var fast = List.filled((end + 70) * format.pixel_size, u8(0xa5))
  var plain = copy fast
  paint(edit fast, format, start, end, format.encode(color))
  plain_paint(edit plain, format, start, end, format.encode(color))
  fast == plain
}

const orange = Color { red: 0xff, green: 0x80, blue: 0x10 }

test "a run can end anywhere in a tile" {
  expect paints_like_the_plain_loop(each(Format.all), 5, u16(each(0..200)), orange)
}

test "a run of any size has the plain loop's bytes" {
  format = each(Format.all)
  gray = Color { red: 0x77, green: 0x77, blue: 0x77 }
  color = each(orange, gray, Color { ..gray, red: 0 }, pixel.white, pixel.black)
  size = each(min_memset_size, min_memmove_size, min_prefetch_size)

  for extra in -1..=1 {
    expect paints_like_the_plain_loop(format, 3, u16(size / format.pixel_size + extra), color)
  }
}

test "a short run in a large line has the plain loop's bytes" {
  expect paints_like_the_plain_loop(each(Format.all), 9000, 300, orange)
}

test "any run has the plain loop's bytes" (format: Format, start: u8, length: u16, color: Color) {
  expect paints_like_the_plain_loop(format, start, length % 3000, color)
}
