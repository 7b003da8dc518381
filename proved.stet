// The rules of NOTES.md for each pattern and mark. `fill` and `mark` claim that a line holds what
// `Pattern.pixel_for` and `Marks.pixel_for` give, and these say what that is. They spell out colors
// and formats for themselves, so that a slip in the library's own tables can't make them true.
//
// Each `pub proof fn` is a rule, which its `require` and `claim` lines state. Any calls after those
// only prove it, from other rules or by the steps in proofs/steps.stet.

part proofs/steps

import ./scanline { Pattern }
import ./src/grid { Grid }
import ./src/marks { Marks }
import ./src/moving_box { MovingBox, Outline, offset }
import ./src/pixel { Color, Format, Frame, Length, Levels, Position }
import ./src/ramp { Ramp }
import ./src/ramp/exact
import ./src/stamp { cells_for }

// Terms that the rules share

pub type Channel = red | green | blue

spec fn max_level(format: Format, channel: Channel) -> Int {
  if format is not :rgb565 { 255 } else if channel is :green { 63 } else { 31 }
}

spec fn level(format: Format, pixel: Int, channel: Channel) -> Int {
  match channel {
    :red => if format is :rgb565 { pixel / 0x800 } else { pixel / 0x1_0000 }
    :green => if format is :rgb565 { pixel / 0x20 % 64 } else { pixel / 0x100 % 256 }
    :blue => if format is :rgb565 { pixel % 32 } else { pixel % 256 }
  }
}

spec fn part_of(color: Color, channel: Channel) -> Int {
  match channel {
    :red => color.red
    :green => color.green
    :blue => color.blue
  }
}

// The level is under half a step from the color's. With 8 bits, that means that they're equal.
spec fn shows(format: Format, pixel: Int, color: Color, channel: Channel) -> Bool {
  error = level(format, pixel, channel) * 255 - part_of(color, channel) * max_level(format, channel)
  -127 <= error <= 127
}

// The format's level that's nearest to one of a color's channels.
spec fn nearest(format: Format, color: Color, channel: Channel) -> u8 {
  u8((part_of(color, channel) * max_level(format, channel) + 127) / 255)
}

spec fn white(format: Format) -> Int {
  if format is :rgb565 { 0xffff } else { 0xffffff }
}

// Bars

spec fn bar_start(width: Length, bar: Int) -> Int { (bar * width + 7) / 8 }

spec fn bar_pixel(format: Format, bar: Int) -> Int {
  require 0 <= bar < 8

  if format is :rgb565 {
    [0xffff, 0xffe0, 0x07ff, 0x07e0, 0xf81f, 0xf800, 0x001f, 0][bar]
  } else {
    [0xffffff, 0xffff00, 0x00ffff, 0x00ff00, 0xff00ff, 0xff0000, 0x0000ff, 0][bar]
  }
}

pub proof fn bars_cover_the_line_evenly(
  format: Format,
  width: Length,
  height: Length,
  row: Position,
  bar: Int,
) {
  require row < height, 0 <= bar < 8

  spec (start, end) = (bar_start(width, bar), bar_start(width, bar + 1))
  claim bar_start(width, 0) == 0 and bar_start(width, 8) == width
  claim width / 8 <= end - start <= width / 8 + 1
  claim every x in start..end {
    Pattern.bars.pixel_for(format, width, height, x, row) == bar_pixel(format, bar)
  }
}

// Grids

pub proof fn grid_lines_fall_on_every_edge(
  grid: Grid,
  format: Format,
  width: Length,
  height: Length,
  x: Position,
  row: Position,
) {
  require grid.spacing >= 1, grid.line_width >= 1, x < width, row < height

  claim if x == 0 or x == width - 1 or row == 0 or row == height - 1 {
    Pattern.grid(grid).pixel_for(format, width, height, x, row) == white(format)
  }
}

// Whether the line that starts at `start` covers a row or a column.
spec fn covers(grid: Grid, start: Int, at: Int) -> Bool { start <= at < start + grid.line_width }

spec fn is_covered(grid: Grid, length: Length, at: Position) -> Bool {
  require grid.spacing >= 1

  covers(grid, at / grid.spacing * grid.spacing, at) or covers(grid, length - grid.line_width, at)
}

pub proof fn grid_has_its_lines_and_nothing_else(
  grid: Grid,
  format: Format,
  width: Length,
  height: Length,
  x: Position,
  row: Position,
) {
  require grid.spacing >= 1, grid.line_width >= 1, x < width, row < height

  spec is_line = is_covered(grid, width, x) or is_covered(grid, height, row)
  claim Pattern.grid(grid).pixel_for(format, width, height, x, row)
    == if is_line { white(format) } else { 0 }
}

// Ramps

// The pixel at some position along a ramp. The next rule says that this holds for both directions.
spec fn along(ramp: Ramp, format: Format, length: Length, at: Position) -> Int {
  require at < length

  Pattern.horizontal_ramp(ramp).pixel_for(format, length, 1, at, 0)
}

pub proof fn ramps_across_and_down_agree(
  ramp: Ramp,
  format: Format,
  width: Length,
  height: Length,
  x: Position,
  row: Position,
) {
  require x < width, row < height

  claim Pattern.horizontal_ramp(ramp).pixel_for(format, width, height, x, row)
    == along(ramp, format, width, x)
  claim Pattern.vertical_ramp(ramp).pixel_for(format, width, height, x, row)
    == along(ramp, format, height, row)
}

pub proof fn ramps_reach_their_ends(ramp: Ramp, format: Format, length: Length, channel: Channel) {
  claim shows(format, along(ramp, format, length, 0), ramp.start, channel)
  claim if length >= 2 {
    shows(format, along(ramp, format, length, length - 1), ramp.end, channel)
  }

  is_one_channel(ramp, format, length, 0, channel)
  is_one_channel(ramp, format, length, length - 1, channel)
}

pub proof fn ramps_never_step_backward(
  ramp: Ramp,
  format: Format,
  length: Length,
  channel: Channel,
  earlier: Position,
  later: Position,
) {
  require earlier <= later < length

  spec before = level(format, along(ramp, format, length, earlier), channel)
  spec after = level(format, along(ramp, format, length, later), channel)
  claim if part_of(ramp.start, channel) <= part_of(ramp.end, channel) { before <= after }
  claim if part_of(ramp.start, channel) >= part_of(ramp.end, channel) { before >= after }

  is_one_channel(ramp, format, length, earlier, channel)
  is_one_channel(ramp, format, length, later, channel)
}

// Each pixel has the level that's nearest to the straight line, and the higher one at a tie.
pub proof fn ramps_have_the_nearest_levels(
  ramp: Ramp,
  format: Format,
  length: Length,
  channel: Channel,
  at: Position,
) {
  require length >= 2, at < length

  spec (start, end) = (nearest(format, ramp.start, channel), nearest(format, ramp.end, channel))
  spec shown = level(format, along(ramp, format, length, at), channel)
  spec steps = length - 1
  claim -steps < 2 * ((shown - start) * steps - (end - start) * at) <= steps

  is_one_channel(ramp, format, length, at, channel)
}

// A band is a run of pixels that share a level. The first and the last are cut short by the ramp's
// ends, but no band is two pixels wider than one that lies between two others.
pub proof fn ramps_have_even_bands(
  ramp: Ramp,
  format: Format,
  length: Length,
  channel: Channel,
  first: Position,
  last: Position,
  before: Position,
  after: Position,
) {
  require first <= last < length, before < after < length

  spec first_level = level(format, along(ramp, format, length, first), channel)
  spec last_level = level(format, along(ramp, format, length, last), channel)
  spec level_before = level(format, along(ramp, format, length, before), channel)
  spec level_after = level(format, along(ramp, format, length, after), channel)
  spec (covered, between) = (last - first + 1, after - before - 1)

  // One band covers `first` to `last`, and the whole of another is between `before` and `after`.
  claim if first_level == last_level and (level_after - level_before).abs() >= 2 {
    covered <= between + 1
  }

  // The straight line moves under a level within a band, and over a level across a whole one.
  ramps_have_the_nearest_levels(ramp, format, length, channel, first)
  ramps_have_the_nearest_levels(ramp, format, length, channel, last)
  ramps_have_the_nearest_levels(ramp, format, length, channel, before)
  ramps_have_the_nearest_levels(ramp, format, length, channel, after)
}

pub proof fn swapping_the_colors_mirrors_a_ramp(
  ramp: Ramp,
  format: Format,
  length: Length,
  at: Position,
) {
  require length >= 2, at < length

  claim along(Ramp { start: ramp.end, end: ramp.start }, format, length, length - 1 - at)
    == along(ramp, format, length, at)
}

// Gray ramps

spec fn gray(shade: u8) -> Color { Color { red: shade, green: shade, blue: shade } }

// A channel on the scale of 0 to 255 that a dumped picture has.
spec fn widened(format: Format, pixel: Int, channel: Channel) -> Int {
  top = max_level(format, channel)
  (level(format, pixel, channel) * 255 + top / 2) / top
}

// A pixel's highest channel less its lowest.
spec fn tint(format: Format, pixel: Int) -> Int {
  red = widened(format, pixel, :red)
  green = widened(format, pixel, :green)
  blue = widened(format, pixel, :blue)
  max(red, max(green, blue)) - min(red, min(green, blue))
}

// The limits are the ones in README.md. test/readme.sh checks that each of those is reached.
pub proof fn gray_ramps_keep_to_their_tints(
  start: u8,
  end: u8,
  format: Format,
  length: Length,
  at: Position,
) {
  require at < length

  spec ramp = Ramp { start: gray(start), end: gray(end) }
  spec pixel = along(ramp, format, length, at)
  claim widened(format, pixel, :red) == widened(format, pixel, :blue)
  claim tint(format, pixel) <= if format is :rgb565 { 11 } else { 0 }
  claim if start == end or (min(start, end) == 0 and max(start, end) == 255) {
    tint(format, pixel) <= 6
  }

  is_one_channel(ramp, format, length, at, :red)
  is_one_channel(ramp, format, length, at, :green)
  is_one_channel(ramp, format, length, at, :blue)
  if format is :rgb565 { grays_keep_red_near_green(start, end, length, at) }
}

// Marks

pub proof fn marks_stay_off_the_edges(
  marks: Marks,
  format: Format,
  width: Length,
  height: Length,
  x: Position,
  row: Position,
  frame: Frame,
) {
  require marks.fit(width, height)

  claim if x == 0 or x >= width - 1 or row == 0 or row >= height - 1 {
    marks.pixel_for(format, width, height, x, row, frame) is none
  }
}

// Stamps

spec fn bit(number: u16, place: Int) -> Bool {
  require 0 <= place <= 16

  (u32(number) >> place) % 2 == 1
}

// Whether a cell is white, counting from 0 at the left. Halving a number moves each bit down a
// place.
spec fn is_white_cell(frame: u16, row: u16, cell: Int) -> Bool {
  require 0 <= cell < 34

  if cell < 2 {
    cell == 0
  } else if cell < 18 {
    bit(frame, 17 - cell) != bit(frame, 18 - cell)
  } else {
    bit(row, 33 - cell)
  }
}

// This holds with any box and outline, so neither ever covers a stamp.
pub proof fn a_stamp_shows_its_frame_and_row(
  marks: Marks,
  format: Format,
  width: Length,
  height: Length,
  x: Position,
  row: Position,
  frame: Frame,
  cell: Int,
) {
  require marks.fit(width, height), 1 <= row < height - 1, 0 <= cell < 34

  spec is_white = is_white_cell(u16(frame % 65_536), u16(row % 65_536), cell)
  claim if marks.stamp is some(stamp)
      and cell * stamp.cell_width < x <= (cell + 1) * stamp.cell_width {
    marks.pixel_for(format, width, height, x, row, frame)
      == if is_white { white(format) } else { 0 }
  }

  if marks.stamp is some(stamp) { column_is_in_cell(stamp.cell_width, x, cell) }
  cells_have_their_bits(u16(frame % 65_536), u16(row % 65_536), cell)
}

pub proof fn no_two_stamps_look_alike(frame: u16, row: u16, other_frame: u16, other_row: u16) {
  claim if every cell in 0..34 {
    is_white_cell(frame, row, cell) == is_white_cell(other_frame, other_row, cell)
  } {
    frame == other_frame and row == other_row
  }
}

// That includes the step from 65,535 to 0.
pub proof fn only_one_cell_changes_between_frames(frame: u16, row: u16, a: Int, b: Int) {
  require 0 <= a < b < 34

  claim is_white_cell(frame, row, a) == is_white_cell(frame +% 1, row, a)
    or is_white_cell(frame, row, b) == is_white_cell(frame +% 1, row, b) by bits
}

// Boxes

// Where the box starts in one direction, and its step, which is negative when it's heading back.
spec data Motion { at: Int, step: Int }

// Takes the box through every frame. It may cover `first` to `last`, including both.
spec fn walk(first: Int, last: Int, size: Int, step: Int, frame: Int) -> Motion {
  if frame <= 0 { return Motion { at: first, step } }

  before = walk(first, last, size, step, frame - 1)
  ahead = before.at + before.step
  if first <= ahead and ahead + size - 1 <= last {
    Motion { at: ahead, step: before.step }
  } else {
    Motion { at: before.at - before.step, step: -before.step }
  }
}

spec fn left_of(box: MovingBox, marks: Marks, width: Length, frame: Int) -> Int {
  walk(1 + marks.stamp_width(), width - 2, box.width, box.step_across, frame).at
}

spec fn top_of(box: MovingBox, height: Length, frame: Int) -> Int {
  walk(1, height - 2, box.height, box.step_down, frame).at
}

// The marks have the box's color in its rectangle. `the_outline_goes_round_the_box` says what they
// have outside it.
pub proof fn the_box_is_where_its_walk_takes_it(
  marks: Marks,
  box: MovingBox,
  format: Format,
  width: Length,
  height: Length,
  x: Position,
  row: Position,
  frame: Frame,
  channel: Channel,
) {
  require marks.box == box, marks.fit(width, height), x > marks.stamp_width()

  spec (left, top) = (left_of(box, marks, width, frame), top_of(box, height, frame))
  spec shown = marks.pixel_for(format, width, height, x, row, frame)
  claim if left <= x < left + box.width and top <= row < top + box.height {
    shown is some(pixel) and shows(format, pixel, box.color, channel)
  }

  offset_follows_the_walk(1 + marks.stamp_width(), width - 2, box.width, box.step_across, frame)
  offset_follows_the_walk(1, height - 2, box.height, box.step_down, frame)
  unpacking_undoes_packing(format, format.levels(box.color))
}

pub proof fn without_a_box_only_the_stamp_is_drawn(
  marks: Marks,
  format: Format,
  width: Length,
  height: Length,
  x: Position,
  row: Position,
  frame: Frame,
) {
  require marks.box is none, marks.fit(width, height), x > marks.stamp_width()
  claim marks.pixel_for(format, width, height, x, row, frame) is none
}

pub proof fn the_box_is_whole_and_moves_by_its_steps(
  marks: Marks,
  box: MovingBox,
  width: Length,
  height: Length,
  frame: Frame,
) {
  require marks.box == box, marks.fit(width, height)

  spec (left, top) = (left_of(box, marks, width, frame), top_of(box, height, frame))
  claim marks.stamp_width() < left and left + box.width < width
  claim 0 < top and top + box.height < height
  claim (left_of(box, marks, width, frame + 1) - left).abs() == box.step_across
  claim (top_of(box, height, frame + 1) - top).abs() == box.step_down

  offset_follows_the_walk(1 + marks.stamp_width(), width - 2, box.width, box.step_across, frame)
  offset_follows_the_walk(1, height - 2, box.height, box.step_down, frame)
}

// Outlines

// Apart from the stamp's columns and the box, the marks have the outline's color on each pixel
// that's near enough to the box and isn't on the frame's edge, and nothing else. So with a
// thickness of 0, they have nothing there.
pub proof fn the_outline_goes_round_the_box(
  marks: Marks,
  box: MovingBox,
  format: Format,
  width: Length,
  height: Length,
  x: Position,
  row: Position,
  frame: Frame,
  channel: Channel,
) {
  require marks.box == box, marks.fit(width, height), x > marks.stamp_width()

  spec (left, top) = (left_of(box, marks, width, frame), top_of(box, height, frame))
  spec (right, bottom) = (left + box.width, top + box.height)
  spec thickness = box.outline.thickness
  spec is_in_box = left <= x < right and top <= row < bottom
  spec is_near =
    left - thickness <= x < right + thickness and top - thickness <= row < bottom + thickness
  spec is_off_the_edges = x < width - 1 and 0 < row < height - 1
  spec shown = marks.pixel_for(format, width, height, x, row, frame)
  claim if not is_in_box { (shown is not none) == (is_near and is_off_the_edges) }
  claim if not is_in_box and shown is some(pixel) {
    shows(format, pixel, box.outline.color, channel)
  }

  offset_follows_the_walk(1 + marks.stamp_width(), width - 2, box.width, box.step_across, frame)
  offset_follows_the_walk(1, height - 2, box.height, box.step_down, frame)
  unpacking_undoes_packing(format, format.levels(box.outline.color))
}

// Adding an outline gets no marks refused, and changes no pixel that they had without it.
pub proof fn an_outline_spoils_no_other_mark(
  marks: Marks,
  box: MovingBox,
  outline: Outline,
  format: Format,
  width: Length,
  height: Length,
  x: Position,
  row: Position,
  frame: Frame,
) {
  require marks.box == box, marks.fit(width, height), box.outline.thickness == 0
  require outline.thickness >= 0

  spec outlined = Marks { ..marks, box: MovingBox { ..box, outline } }
  claim outlined.fit(width, height)
  claim if marks.pixel_for(format, width, height, x, row, frame) is some(pixel) {
    outlined.pixel_for(format, width, height, x, row, frame) == pixel
  }
}
