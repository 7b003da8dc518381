// Stores a color in the middle one of three pixels.
fn stored(format: Format, color: Color) -> List<u8> {
  var line = List.filled(3 * format.pixel_size, u8(9))
  format.store(edit line, 1, format.encode(color))
  line
}

const orange = Color { red: 0xff, green: 0x80, blue: 0x10 }

expect stored(:rgb565, orange) == [9, 9, 0x02, 0xfc, 9, 9]
expect stored(:rgb888, orange) == [9, 9, 9, 0x10, 0x80, 0xff, 9, 9, 9]
expect stored(:xrgb8888, orange) == [9, 9, 9, 9, 0x10, 0x80, 0xff, 0, 9, 9, 9, 9]

expect Format.all.map(format => format.encode(white)) == [0xffff, 0xff_ffff, 0xff_ffff]
expect Format.all.map(format => format.encode(black)) == [0, 0, 0]

test "RGB565 rounds each channel to the nearest level" {
  expect Format.rgb565.encode(Color { red: 4, green: 2, blue: 4 }) == 0
  expect Format.rgb565.encode(Color { red: 5, green: 3, blue: 5 }) == 0x0821
}

test "the 8-bit formats keep every color" (color: Color) {
  levels = each(Format.rgb888, Format.xrgb8888).levels(color)
  expect (levels.red, levels.green, levels.blue) == (color.red, color.green, color.blue)
}
