// Colors, and how the controller's pixel formats store them in a line.

// A color, with each channel from 0 to 255 whatever the pixel format is.
pub data Color { red: u8, green: u8, blue: u8 }

pub const black = Color { red: 0, green: 0, blue: 0 }
pub const white = Color { red: 255, green: 255, blue: 255 }

// A pixel is a little-endian word with blue in its lowest bits, then green, then red. Any bits
// above those are zero.
pub table Format | pixel_size: Size | max_red: u8 | max_green: u8 | max_blue: u8 {
  rgb565         | 2                | 31          | 63            | 31
  rgb888         | 3                | 255         | 255           | 255
  xrgb8888       | 4                | 255         | 255           | 255
}

// A channel on a format's own scale, which may stop short of 255. It's as wide as a Pixel so that
// vector code needn't narrow it and widen it again.
pub type Level = u32 where it <= 255
pub data Levels { red: Level, green: Level, blue: Level }

pub type Pixel = u32

// A number of pixels, and a row or a column. C gives them as int32_t.
pub type Length = Int where 1 <= it <= 0x7fff_ffff
pub type Position = Int where 0 <= it <= 0x7fff_ffff

// A frame's number. C gives it as int64_t.
pub type Frame = Int where it >= 0

pub spec fn Format.has_levels(self, levels: Levels) -> Bool {
  levels.red <= @max_red and levels.green <= @max_green and levels.blue <= @max_blue
}

pub spec fn Format.has_pixel(self, pixel: Int) -> Bool {
  0 <= pixel <= match self {
    :rgb565 => 0xffff
    :rgb888 | :xrgb8888 => 0xff_ffff
  }
}

// The pixel that the controller reads in column x.
pub spec fn Format.pixel_at(self, line: [u8], x: Int) -> Int {
  match self {
    :rgb565 => byte(line, 2 * x) + 0x100 * byte(line, 2 * x + 1)
    :rgb888 => byte(line, 3 * x) + 0x100 * byte(line, 3 * x + 1) + 0x1_0000 * byte(line, 3 * x + 2)
    :xrgb8888 => byte(line, 4 * x)
      + 0x100 * byte(line, 4 * x + 1)
      + 0x1_0000 * byte(line, 4 * x + 2)
      + 0x100_0000 * byte(line, 4 * x + 3)
  }
}

// Byte number `at` of a line that has only this pixel.
pub spec fn Format.byte_at(self, pixel: Int, at: Int) -> Int {
  match at % @pixel_size {
    0 => pixel % 0x100
    1 => pixel / 0x100 % 0x100
    2 => pixel / 0x1_0000 % 0x100
    else => 0
  }
}

// Two lines that show the same pixels have the same bytes.
pub proof fn same_pixels_same_bytes(format: Format, width: Length, a: [u8], b: [u8]) {
  require a.size == width * format.pixel_size, b.size == a.size
  require every x in 0..width { format.pixel_at(a, x) == format.pixel_at(b, x) }
  claim a == b

  prove every i in 0..a.size { a[i] == b[i] } by {
    prove format.pixel_at(a, i / format.pixel_size) == format.pixel_at(b, i / format.pixel_size)
  }
}

spec fn byte(line: [u8], at: Int) -> Int {
  if 0 <= at < line.size { line[at] } else { 0 }
}

// Returns the color nearest to this one that the format has.
pub fn Format.levels(self, color: Color) -> Levels {
  claim @has_levels(result)

  Color { red, green, blue } = color
  if self is not :rgb565 { return Levels { red, green, blue } }
  Levels {
    red: nearest_level(red, Format.rgb565.max_red),
    green: nearest_level(green, Format.rgb565.max_green),
    blue: nearest_level(blue, Format.rgb565.max_blue),
  }
}

fn nearest_level(channel: u8, max_level: u8) -> u8 {
  claim result <= max_level
  claim -127 <= result * 255 - channel * max_level <= 127

  u8((Int(channel) * max_level + 127) / 255)
}

pub inline fn Format.pack(self, levels: Levels) -> Pixel {
  claim if @has_levels(levels) { @has_pixel(result) }

  Levels { red, green, blue } = levels
  match self {
    :rgb565 => red * 0x800 + green * 0x20 + blue
    :rgb888 | :xrgb8888 => red * 0x1_0000 + green * 0x100 + blue
  }
}

pub fn Format.encode(self, color: Color) -> Pixel { @pack(@levels(color)) }

// Returns the pixel whose bytes are all this one.
pub fn Format.pixel_of_bytes(self, byte: u8) -> Pixel {
  Pixel(byte) * match self {
    :rgb565 => 0x0101
    :rgb888 => 0x01_0101
    :xrgb8888 => 0x0101_0101
  }
}

// Writes the pixel in column x.
pub inline fn Format.store(self, edit line: [u8], x: Position, pixel: Pixel) {
  require (x + 1) * @pixel_size <= line.size
  proved require @has_pixel(pixel)
  claim @pixel_at(line, x) == pixel
  claim every other in 0..0x8000_0000 {
    other == x or @pixel_at(line, other) == @pixel_at(old line, other)
  }

  match self {
    :rgb565 => line.store_le16(x * 2, u16.wrap(pixel))
    :rgb888 => {
      line.store_le16(x * 3, u16.wrap(pixel))
      line[x * 3 + 2] = u8.wrap(pixel >> 16)
    }
    :xrgb8888 => line.store_le32(x * 4, pixel)
  }
}
