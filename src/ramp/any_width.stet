// Fills a horizontal ramp of any width, a block of pixels at a time. even_width.stet is faster, but
// only takes some widths.
//
// A channel's level is a quotient. Each lane of a block keeps track of that division's remainder,
// as Bresenham's line algorithm does, so that moving on only takes adding and comparing.

part proofs/any_width

import ../pixel { Format, Length, Level, Levels, Pixel, Position }
import ./exact { steps_in }
import ./target { Target }

// How many pixels are worked out side by side, in vectors.
const block_size = 16

// For each channel, a fraction of a level. It's counted in parts, of which a level has `steps`.
data ChannelParts { red: i32, green: i32, blue: i32 }

// A pixel, and how many more parts each channel can take without reaching its next level.
data PixelPlace { pixel: Pixel, slack: ChannelParts }

// How far some number of columns moves a PixelPlace: by whole levels, which are given as one change
// to its pixel, and then up by some parts. A falling channel's levels are negative, so the
// arithmetic on pixels is meant to wrap.
data PixelStride { wholes: Pixel, parts: ChannelParts }

// The PixelPlaces of neighboring columns, with a vector for each field.
data Block {
  pixels: [Pixel; block_size],
  red: [i32; block_size],
  green: [i32; block_size],
  blue: [i32; block_size],
}

pub simd fn fill(edit line: [u8], format: Format, width: Length, start: Levels, end: Levels) {
  require line.size == width * format.pixel_size
  proved require format.has_levels(start), format.has_levels(end)
  claim every x in 0..width {
    format.pixel_at(line, x) == exact.pixel_for(format, start, end, width, x)
  }

  target = Target(format, width, start, end)
  (first, stride) = (Block.first(target), PixelStride.of(target, block_size))

  // With the format fixed in each call, the compiler can vectorize it.
  match format {
    :rgb565 => fill_from(edit line, Target(:rgb565, width, start, end), first, stride)
    :rgb888 => fill_from(edit line, Target(:rgb888, width, start, end), first, stride)
    :xrgb8888 => fill_from(edit line, Target(:xrgb8888, width, start, end), first, stride)
  }
}

inline fn fill_from(edit line: [u8], target: Target, first: Block, stride: PixelStride) {
  require line.size == target.size()
  proved require first.is_at(target, 0), stride.spans(target, block_size)
  claim every x in 0..target.width { target.format.pixel_at(line, x) == target.pixel_for(x) }

  Target { format, width, .. } = target
  var block = first, done: Position = 0
  while done + block_size <= width {
    invariant block.is_at(target, done)
    invariant every x in 0..done { format.pixel_at(line, x) == target.pixel_for(x) }

    store_block(edit line, format, done, block.pixels)
    spec before = block
    block = block.after(stride, target)
    prove every i in 0..block_size { block.place(i).is_at(target, done + block_size + i) } by {
      pixel_advances(target, done + i, before.place(i), block_size, stride)
    }

    done += block_size
  }

  for x in done..width {
    invariant every earlier in 0..x { format.pixel_at(line, earlier) == target.pixel_for(earlier) }

    format.store(edit line, x, block.pixels[x - done])
  }
}

// Writes a block of pixels, starting in column x.
inline fn store_block(edit line: [u8], format: Format, x: Position, block: [Pixel; block_size]) {
  require (x + block_size) * format.pixel_size <= line.size
  proved require every pixel in block { format.has_pixel(pixel) }
  claim every i in 0..block_size { format.pixel_at(line, x + i) == block[i] }
  claim every earlier in 0..x {
    format.pixel_at(line, earlier) == format.pixel_at(old line, earlier)
  }

  at = x * format.pixel_size
  match format {
    :rgb565 => for i in 0..block_size { line.store_le16(at + i * 2, u16.wrap(block[i])) }
    :rgb888 => for i in 0..block_size * 3 { line[at + i] = u8.wrap(block[i / 3] >> (i % 3 * 8)) }
    :xrgb8888 => for i in 0..block_size { line.store_le32(at + i * 4, block[i]) }
  }
}

fn Block.first(target: Target) -> Block {
  claim result.is_at(target, 0)

  stride = PixelStride.of(target, 1)
  slack = i32((steps_in(target.width) - 1) / 2)
  var place = PixelPlace {
    pixel: target.format.pack(target.start),
    slack: ChannelParts { red: slack, green: slack, blue: slack },
  }

  var block = Block {
    pixels: [0; block_size],
    red: [0; block_size],
    green: [0; block_size],
    blue: [0; block_size],
  }

  for i in 0..block_size {
    invariant place.is_at(target, i) and every j in 0..i { block.place(j).is_at(target, j) }

    block.set(i, place)
    proof pixel_advances(target, i, place, 1, stride)
    place = place.after(stride, target)
  }

  block
}

inline fn Block.after(self, stride: PixelStride, target: Target) -> Block {
  claim every i in 0..block_size { result.place(i) == @place(i).after(stride, target) }

  var next = self
  for i in 0..block_size { next.set(i, @place(i).after(stride, target)) }
  next
}

inline fn Block.place(self, i: Int) -> PixelPlace {
  require 0 <= i < block_size

  PixelPlace {
    pixel: @pixels[i],
    slack: ChannelParts { red: @red[i], green: @green[i], blue: @blue[i] },
  }
}

inline fn Block.set(edit self, i: Int, place: PixelPlace) {
  require 0 <= i < block_size

  @pixels[i] = place.pixel
  @red[i] = place.slack.red
  @green[i] = place.slack.green
  @blue[i] = place.slack.blue
}

fn PixelStride.of(target: Target, columns: Int) -> PixelStride {
  require 1 <= columns <= block_size
  claim result.spans(target, columns)

  Target { format, width, start, end } = target
  steps = i32(steps_in(width))
  (red, red_parts) = wholes_and_parts(start.red, end.red, columns, steps)
  (green, green_parts) = wholes_and_parts(start.green, end.green, columns, steps)
  (blue, blue_parts) = wholes_and_parts(start.blue, end.blue, columns, steps)
  PixelStride {
    wholes: Pixel.wrap(red * red_unit(format) + green * green_unit(format) + blue),
    parts: ChannelParts { red: red_parts, green: green_parts, blue: blue_parts },
  }
}

// Returns a channel's whole levels and its parts in this many columns.
inline fn wholes_and_parts(start: Level, end: Level, columns: Int, steps: i32) -> (Int, i32) {
  require 1 <= columns <= block_size, steps >= 1

  parts = i32((Int(end) - start) * columns)
  (parts.floor_div(steps), parts.floor_mod(steps))
}

inline fn PixelPlace.after(self, stride: PixelStride, target: Target) -> PixelPlace {
  (format, steps) = (target.format, i32(steps_in(target.width)))
  (red, red_slack) = carry(@slack.red, stride.parts.red, steps, red_unit(format))
  (green, green_slack) = carry(@slack.green, stride.parts.green, steps, green_unit(format))
  (blue, blue_slack) = carry(@slack.blue, stride.parts.blue, steps, 1)
  PixelPlace {
    pixel: @pixel +% stride.wholes +% red +% green +% blue,
    slack: ChannelParts { red: red_slack, green: green_slack, blue: blue_slack },
  }
}

// Adds some parts to a channel. Returns what that adds to the pixel, and the slack that's left.
inline fn carry(slack: i32, parts: i32, steps: i32, unit: Pixel) -> (Pixel, i32) {
  left = slack -% parts
  (if left < 0 { unit } else { 0 }, left +% if left < 0 { steps } else { 0 })
}

// What a level of red or of green adds to a pixel.
inline fn red_unit(format: Format) -> Pixel { format.pack(Levels { red: 1, green: 0, blue: 0 }) }
inline fn green_unit(format: Format) -> Pixel { format.pack(Levels { red: 0, green: 1, blue: 0 }) }
