// Fills a horizontal ramp of any width, a block of pixels at a time. even_width.stet is faster, but
// only takes some widths.
//
// A channel's level is a quotient. Each lane of a block keeps track of that division's remainder,
// as Bresenham's line algorithm does, so that moving on only takes adding and comparing.

part proofs/any_width

import ./exact { steps_in }
import ../pixel { Format, Length, Level, Levels, Pixel, Position }

// How many pixels are worked out side by side, in vectors.
const block_size = 16

// A ramp that's laid out over a line.
type Course { format: Format, width: Length, start: Levels, end: Levels }
  claim @format.has_levels(@start) and @format.has_levels(@end)

// For each channel, a fraction of a level. It's counted in parts, of which a level has `steps`.
data Parts { red: i32, green: i32, blue: i32 }

// A pixel, and how many more parts each channel can take without reaching its next level.
data Place { pixel: Pixel, slack: Parts }

// How far some number of columns moves a Place: by whole levels, which are given as one change to
// its pixel, and then up by some parts. A falling channel's levels are negative, so the arithmetic
// on pixels is meant to wrap.
data Stride { wholes: Pixel, parts: Parts }

// The Places of neighboring columns, with a vector for each field.
data Block {
  pixels: [Pixel; block_size],
  red: [i32; block_size],
  green: [i32; block_size],
  blue: [i32; block_size],
}

pub simd fn fill(edit line: [u8], format: Format, width: Length, start: Levels, end: Levels) {
  require line.size == width * format.pixel_size
  proved require format.has_levels(start), format.has_levels(end)
  claim every x in 0..width {
    format.pixel_at(line, x) == exact.pixel_for(format, start, end, width, x)
  }

  course = Course { format, width, start, end }
  (first, stride) = (course.first_block(), course.stride(block_size))

  // With the format fixed in each call, the compiler can vectorize it.
  match format {
    :rgb565 => Course { ..course, format: :rgb565 }.fill(edit line, first, stride)
    :rgb888 => Course { ..course, format: :rgb888 }.fill(edit line, first, stride)
    :xrgb8888 => Course { ..course, format: :xrgb8888 }.fill(edit line, first, stride)
  }
}

inline fn Course.fill(self, edit line: [u8], first: Block, stride: Stride) {
  require line.size == @width * @format.pixel_size
  proved require @has_block(0, first), @is_stride(block_size, stride)
  claim every x in 0..@width { @format.pixel_at(line, x) == @pixel(x) }

  var block = first, done: Position = 0
  while done + block_size <= @width {
    invariant @has_block(done, block)
    invariant every x in 0..done { @format.pixel_at(line, x) == @pixel(x) }

    store_block(edit line, @format, done, block.pixels)
    spec before = block
    block = @block_after(block, stride)
    prove every i in 0..block_size { @has_place(done + block_size + i, block.place(i)) } by {
      place_advances(self, done + i, before.place(i), block_size, stride)
    }

    done += block_size
  }

  for x in done..@width {
    invariant every earlier in 0..x { @format.pixel_at(line, earlier) == @pixel(earlier) }

    @format.store(edit line, x, block.pixels[x - done])
  }
}

// Writes a block of pixels, starting in column x.
inline fn store_block(edit line: [u8], format: Format, x: Position, block: [Pixel; block_size]) {
  require (x + block_size) * format.pixel_size <= line.size
  proved require every pixel in block { format.has_pixel(pixel) }
  claim every i in 0..block_size { format.pixel_at(line, x + i) == block[i] }
  claim every earlier in 0..x {
    format.pixel_at(line, earlier) == format.pixel_at(old line, earlier)
  }

  at = x * format.pixel_size
  match format {
    :rgb565 => for i in 0..block_size { line.store_le16(at + i * 2, u16.wrap(block[i])) }
    :rgb888 => for i in 0..block_size * 3 { line[at + i] = u8.wrap(block[i / 3] >> (i % 3 * 8)) }
    :xrgb8888 => for i in 0..block_size { line.store_le32(at + i * 4, block[i]) }
  }
}

fn Course.first_block(self) -> Block {
  claim @has_block(0, result)

  stride = @stride(1)
  slack = i32((steps_in(@width) - 1) / 2)
  var place = Place {
    pixel: @format.pack(@start),
    slack: Parts { red: slack, green: slack, blue: slack },
  }

  var block = Block {
    pixels: [0; block_size],
    red: [0; block_size],
    green: [0; block_size],
    blue: [0; block_size],
  }

  for i in 0..block_size {
    invariant @has_place(i, place) and every j in 0..i { @has_place(j, block.place(j)) }

    block.set(i, place)
    proof place_advances(self, i, place, 1, stride)
    place = @place_after(place, stride)
  }

  block
}

inline fn Course.block_after(self, block: Block, stride: Stride) -> Block {
  claim every i in 0..block_size { result.place(i) == @place_after(block.place(i), stride) }

  var next = block
  for i in 0..block_size { next.set(i, @place_after(block.place(i), stride)) }
  next
}

inline fn Block.place(self, i: Int) -> Place {
  require 0 <= i < block_size

  Place { pixel: @pixels[i], slack: Parts { red: @red[i], green: @green[i], blue: @blue[i] } }
}

inline fn Block.set(edit self, i: Int, place: Place) {
  require 0 <= i < block_size

  @pixels[i] = place.pixel
  @red[i] = place.slack.red
  @green[i] = place.slack.green
  @blue[i] = place.slack.blue
}

fn Course.stride(self, columns: Int) -> Stride {
  require 1 <= columns <= block_size
  claim @is_stride(columns, result)

  steps = i32(steps_in(@width))
  (red, red_parts) = divide(@start.red, @end.red, columns, steps)
  (green, green_parts) = divide(@start.green, @end.green, columns, steps)
  (blue, blue_parts) = divide(@start.blue, @end.blue, columns, steps)
  Stride {
    wholes: Pixel.wrap(red * red_unit(@format) + green * green_unit(@format) + blue),
    parts: Parts { red: red_parts, green: green_parts, blue: blue_parts },
  }
}

// Returns a channel's whole levels and its parts in this many columns.
inline fn divide(start: Level, end: Level, columns: Int, steps: i32) -> (Int, i32) {
  require 1 <= columns <= block_size, steps >= 1

  parts = i32((Int(end) - start) * columns)
  (parts.floor_div(steps), parts.floor_mod(steps))
}

inline fn Course.place_after(self, place: Place, stride: Stride) -> Place {
  steps = i32(steps_in(@width))
  (red, red_slack) = carry(place.slack.red, stride.parts.red, steps, red_unit(@format))
  (green, green_slack) = carry(place.slack.green, stride.parts.green, steps, green_unit(@format))
  (blue, blue_slack) = carry(place.slack.blue, stride.parts.blue, steps, 1)
  Place {
    pixel: place.pixel +% stride.wholes +% red +% green +% blue,
    slack: Parts { red: red_slack, green: green_slack, blue: blue_slack },
  }
}

// Adds some parts to a channel. Returns what that adds to the pixel, and the slack that's left.
inline fn carry(slack: i32, parts: i32, steps: i32, unit: Pixel) -> (Pixel, i32) {
  left = slack -% parts
  (if left < 0 { unit } else { 0 }, left +% if left < 0 { steps } else { 0 })
}

// What a level of red or of green adds to a pixel.
inline fn red_unit(format: Format) -> Pixel { format.pack(Levels { red: 1, green: 0, blue: 0 }) }
inline fn green_unit(format: Format) -> Pixel { format.pack(Levels { red: 0, green: 1, blue: 0 }) }
