// White lines on black, across and down.

import ./pixel { Format, Length, Pixel, Position, black, same_pixels_same_bytes, white }
import ./runs

// The spacing is from the start of one line to the start of the next. Both numbers are in pixels,
// and are the same across and down.
pub data Grid { spacing: i32, line_width: i32 }

pub fn Grid.is_valid(self) -> Bool { @spacing >= 1 and @line_width >= 1 }

// Whether a row or a column is on a line. The spacing seldom divides the length, so the far edge
// gets a line of its own.
fn Grid.is_on_line(self, length: Length, at: Position) -> Bool {
  require @is_valid()

  at % @spacing < @line_width or at >= length - @line_width
}

pub fn Grid.pixel_for(
  self,
  format: Format,
  width: Length,
  height: Length,
  x: Position,
  row: Position,
) -> Pixel {
  require @is_valid()

  format.encode(if @is_on_line(height, row) or @is_on_line(width, x) { white } else { black })
}

// The version to read. `fill` writes the same bytes, in runs.
fn Grid.plain_fill(
  self,
  edit line: [u8],
  format: Format,
  width: Length,
  height: Length,
  row: Position,
) {
  require @is_valid(), line.size == width * format.pixel_size

  for x in 0..width {
    format.store(edit line, x, @pixel_for(format, width, height, x, row))
  }
}

pub fn Grid.fill(
  self,
  edit line: [u8],
  format: Format,
  width: Length,
  height: Length,
  row: Position,
) {
  require @is_valid(), line.size == width * format.pixel_size
  claim same as Grid.plain_fill

  // What the plain loop has written after each pass.
  prove every done in 0..width + 1 {
    every x in 0..done {
      format.pixel_at(Grid.plain_fill.after(done).line, x)
        == @pixel_for(format, width, height, x, row)
    }
  }

  (ink, paper) = (format.encode(white), format.encode(black))
  if @is_on_line(height, row) {
    runs.paint(edit line, format, 0, width, ink)
    proof same_pixels_same_bytes(format, width, line, Grid.plain_fill.after(width).line)
    return
  }

  // The first line and the gap after it, then copies of those, and then the far edge.
  period = min(Int(@spacing), width)
  gap_start = min(Int(@line_width), period)
  runs.paint(edit line, format, 0, gap_start, ink)
  runs.paint(edit line, format, gap_start, period, paper)
  runs.repeat(edit line, format, width, period)
  prove every x in 0..width { x % period == x % @spacing }
  prove every x in 0..width {
    format.pixel_at(line, x) == if x % @spacing < @line_width { ink } else { paper }
  }

  runs.paint(edit line, format, max(width - @line_width, 0), width, ink)
  prove every x in 0..width {
    format.pixel_at(line, x) == @pixel_for(format, width, height, x, row)
  }

  proof same_pixels_same_bytes(format, width, line, Grid.plain_fill.after(width).line)
}
