// A solid rectangle that bounces around the frame, and its outline.

import ./pixel { Color, Format, Frame, Position, black }
import ./runs

// The box starts in the top left corner of its area, heading right and down, and turns round where
// a whole step would take it out. The steps are in pixels a frame, and a step of 0 keeps it still.
pub data MovingBox {
  width: i32,
  height: i32,
  step_across: i32,
  step_down: i32,
  color: Color,
  // This comes last, so that an initializer in C that stops at the color gives no outline.
  outline: Outline = Outline { thickness: 0, color: black },
}

// The pixels outside the box that are within `thickness` columns and rows of it, so 0 gives none.
// It's cut off where it would cover the frame's first or last row or column, or the stamp.
pub data Outline { thickness: i32, color: Color }

// Where the box and its outline may go. It stops short of `right` and `bottom`, and may be empty.
pub data Area { left: Position, top: Position, right: Position, bottom: Position }

pub fn MovingBox.fits(self, area: Area) -> Bool {
  can_move(@width, @step_across, area.right - area.left)
    and can_move(@height, @step_down, area.bottom - area.top)
    and @outline.thickness >= 0
}

fn can_move(size: i32, step: i32, length: Int) -> Bool {
  size >= 1 and step >= 0 and Int(size) + step <= length
}

// The box's first column in a frame.
pub fn MovingBox.left(self, area: Area, frame: Frame) -> Position {
  require @fits(area)

  area.left + offset(@step_across, area.right - area.left - @width, frame)
}

// The box's first row in a frame.
pub fn MovingBox.top(self, area: Area, frame: Frame) -> Position {
  require @fits(area)

  area.top + offset(@step_down, area.bottom - area.top - @height, frame)
}

// How far the box is from its start in one direction, where it has `room` pixels to spare. It takes
// as many whole steps as fit, and then as many back, so no earlier frame has to be worked out.
pub fn offset(step: Position, room: Position, frame: Frame) -> Position {
  require step <= room
  claim result <= room

  if step == 0 { return 0 }
  steps_out = room / step
  phase = frame % (2 * steps_out)
  min(phase, 2 * steps_out - phase) * step
}

// What the box or its outline has at one place, or none if neither is there.
pub spec fn MovingBox.pixel_for(
  self,
  format: Format,
  area: Area,
  x: Position,
  row: Position,
  frame: Frame,
) -> Int? {
  require @fits(area)

  across = distance_to(@left(area, frame), @width, x)
  down = distance_to(@top(area, frame), @height, row)
  if max(across, down) == 0 { return format.encode(@color) }

  is_in_area = area.left <= x < area.right and area.top <= row < area.bottom
  if not (is_in_area and max(across, down) <= @outline.thickness) { return none }
  format.encode(@outline.color)
}

// How far a column or a row is from the nearest of the `size` that begin at `start`.
spec fn distance_to(start: Int, size: Int, at: Int) -> Int {
  if at < start { start - at } else if at < start + size { 0 } else { at - (start + size - 1) }
}

// Draws one row of the box and its outline.
pub fn MovingBox.draw(
  self,
  edit line: [u8],
  format: Format,
  area: Area,
  row: Position,
  frame: Frame,
) {
  require @fits(area), area.right * format.pixel_size <= line.size
  claim every x in 0..0x8000_0000 {
    format.pixel_at(line, x)
      == (@pixel_for(format, area, x, row, frame) else format.pixel_at(old line, x))
  }

  thickness = Int(@outline.thickness)
  top = @top(area, frame)
  bottom = top + @height
  if not top - thickness <= row < bottom + thickness { return }

  left = @left(area, frame)
  right = left + @width
  if thickness > 0 {
    // The box is always inside its area, but the outline is cut off there.
    if not area.top <= row < area.bottom { return }
    (start, end) = (max(left - thickness, area.left), min(right + thickness, area.right))
    ink = format.encode(@outline.color)

    // A row above or below the box has one run of the outline, and any other has two sides.
    if not top <= row < bottom {
      runs.paint(edit line, format, start, end, ink)
      return
    }

    runs.paint(edit line, format, start, left, ink)
    runs.paint(edit line, format, right, end, ink)
  }

  runs.paint(edit line, format, left, right, format.encode(@color))
}
