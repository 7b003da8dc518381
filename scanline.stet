// Fills a display's scanlines with test patterns, and marks them, one line at a time.

// A panic would abort the C program.
must not panic

import ./src/bars
import ./src/grid { Grid }
import ./src/marks { Marks }
import ./src/pixel { Format, Length, Position }
import ./src/ramp { Ramp }

// A frame's size in pixels.
pub data Resolution { width: i32, height: i32 }

pub type Pattern =
  // Eight vertical bars: white, yellow, cyan, green, magenta, red, blue and black.
  | bars
  // White lines on black, with one along each edge of the frame.
  | grid(Grid)
  // From the first column to the last.
  | horizontal_ramp(Ramp)
  // From the first row to the last.
  | vertical_ramp(Ramp)

// What a frame of this pattern has at one place. proved.stet has the rules that it keeps.
pub spec fn Pattern.pixel_for(
  self,
  format: Format,
  width: Length,
  height: Length,
  x: Position,
  row: Position,
) -> Int {
  require x < width, row < height, @is_valid()

  match self {
    :bars => bars.pixel_for(format, width, x)
    :grid(grid) => grid.pixel_for(format, width, height, x, row)
    :horizontal_ramp(ramp) => ramp.pixel_for(format, width, x)
    :vertical_ramp(ramp) => ramp.pixel_for(format, height, row)
  }
}

pub spec fn Pattern.is_valid(self) -> Bool {
  if self is :grid(grid) { grid.spacing >= 1 and grid.line_width >= 1 } else { true }
}

// Whether a line holds this pattern's row.
spec fn Pattern.is_in(self, line: [u8], row: i32, resolution: Resolution, format: Format) -> Bool {
  require resolution.width >= 1, 0 <= row < resolution.height, @is_valid()

  every x in 0..Int(resolution.width) {
    format.pixel_at(line, x) == @pixel_for(format, resolution.width, resolution.height, x, row)
  }
}

// Why a line was refused. A case's position is its code in C, so new ones go at the end.
pub type Problem =
  | bad_resolution
  | bad_row
  | bad_grid
  | short_buffer
  | bad_frame
  | bad_stamp
  | bad_box

// Returns a message for a person to read. It has no zero byte after it.
export table describe(problem: Problem) -> Str {
  :bad_resolution => "the width and the height must be at least 1"
  :bad_row        => "the row is outside the frame"
  :bad_grid       => "a grid's spacing and line width must be at least 1"
  :short_buffer   => "the buffer is too short for one line"
  :bad_frame      => "the frame number is negative"
  :bad_stamp      => "a stamp's cell width must be at least 1, and it must fit inside the frame's edges"
  :bad_box        => "a box's size must be at least 1 and its steps and outline thickness at least 0, with room for a step"
}

// Returns how many bytes a pixel takes. A line takes the width times that.
export fn pixel_size(format: Format) -> Size { format.pixel_size }

// Writes one row of a pattern at the start of the buffer, and leaves the rest of the buffer alone.
// Row 0 is the top. A call that fails writes nothing.
export fn fill(
  edit buffer: [u8],
  row: i32,
  resolution: Resolution,
  format: Format,
  pattern: Pattern,
) fails Problem {
  claim never allocates
  claim never frees
  claim terminates

  spec size = resolution.width * format.pixel_size
  claim if resolution.width < 1 or resolution.height < 1 {
    fails :bad_resolution
  } else if row < 0 or row >= resolution.height {
    fails :bad_row
  } else if not pattern.is_valid() {
    fails :bad_grid
  } else if buffer.size < size {
    fails :short_buffer
  } else {
    succeeds
  }

  claim if fails { buffer == old buffer } else { buffer[size..] == (old buffer)[size..] }
  claim if succeeds { pattern.is_in(buffer, row, resolution, format) }

  Resolution { width, height } = resolution
  if width < 1 or height < 1 { fail :bad_resolution }
  if not 0 <= row < height { fail :bad_row }
  if pattern is :grid(grid) and not grid.is_valid() { fail :bad_grid }
  line_size = Int(width) * format.pixel_size
  if buffer.size < line_size { fail :short_buffer }

  edit line = buffer[..line_size]
  match pattern {
    :bars => bars.fill(edit line, format, width)
    :grid(grid) => grid.fill(edit line, format, width, height, row)
    :horizontal_ramp(ramp) => ramp.fill_horizontal(edit line, format, width)
    :vertical_ramp(ramp) => ramp.fill_vertical(edit line, format, width, height, row)
  }
}

// Draws one row of a frame's marks on the line at the start of the buffer, and leaves every other
// pixel alone. Frames and rows can come in any order. A call that fails writes nothing.
export fn mark(
  edit buffer: [u8],
  row: i32,
  resolution: Resolution,
  format: Format,
  frame: Int,
  marks: Marks,
) fails Problem {
  claim never allocates
  claim never frees
  claim terminates

  spec size = resolution.width * format.pixel_size
  claim if resolution.width < 1 or resolution.height < 1 {
    fails :bad_resolution
  } else if row < 0 or row >= resolution.height {
    fails :bad_row
  } else if frame < 0 {
    fails :bad_frame
  } else if marks.has_bad_stamp(resolution.width, resolution.height) {
    fails :bad_stamp
  } else if marks.has_bad_box(resolution.width, resolution.height) {
    fails :bad_box
  } else if buffer.size < size {
    fails :short_buffer
  } else {
    succeeds
  }

  claim if fails { buffer == old buffer } else { buffer[size..] == (old buffer)[size..] }
  claim if succeeds {
    every x in 0..Int(resolution.width) {
      format.pixel_at(buffer, x)
        == (marks.pixel_for(format, resolution.width, resolution.height, x, row, frame)
          else format.pixel_at(old buffer, x))
    }
  }

  Resolution { width, height } = resolution
  if width < 1 or height < 1 { fail :bad_resolution }
  if not 0 <= row < height { fail :bad_row }
  if frame < 0 { fail :bad_frame }
  if marks.stamp is some(stamp) and not stamp.fits(width, height) { fail :bad_stamp }
  area = marks.box_area(width, height)
  if marks.box is some(box) and not box.fits(area) { fail :bad_box }
  line_size = Int(width) * format.pixel_size
  if buffer.size < line_size { fail :short_buffer }

  edit line = buffer[..line_size]
  if marks.stamp is some(stamp) { stamp.draw(edit line, format, width, height, row, frame) }
  if marks.box is some(box) { box.draw(edit line, format, area, row, frame) }
}
