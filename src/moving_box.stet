// A solid rectangle that bounces around the frame.

import ./pixel { Color, Format, Frame, Position }
import ./runs

// The box starts in the top left corner of its area, heading right and down, and turns round where
// a whole step would take it out. The steps are in pixels a frame, and a step of 0 keeps it still.
pub data MovingBox { width: i32, height: i32, step_across: i32, step_down: i32, color: Color }

// Where the box may go. It stops short of `right` and `bottom`, and may be empty.
pub data Area { left: Position, top: Position, right: Position, bottom: Position }

pub fn MovingBox.fits(self, area: Area) -> Bool {
  can_move(@width, @step_across, area.right - area.left)
    and can_move(@height, @step_down, area.bottom - area.top)
}

fn can_move(size: i32, step: i32, length: Int) -> Bool {
  size >= 1 and step >= 0 and Int(size) + step <= length
}

// The box's first column in a frame.
pub fn MovingBox.left(self, area: Area, frame: Frame) -> Position {
  require @fits(area)

  area.left + offset(@step_across, area.right - area.left - @width, frame)
}

// The box's first row in a frame.
pub fn MovingBox.top(self, area: Area, frame: Frame) -> Position {
  require @fits(area)

  area.top + offset(@step_down, area.bottom - area.top - @height, frame)
}

// How far the box is from its start in one direction, where it has `room` pixels to spare. It takes
// as many whole steps as fit, and then as many back, so no earlier frame has to be worked out.
pub fn offset(step: Position, room: Position, frame: Frame) -> Position {
  require step <= room
  claim result <= room

  if step == 0 { return 0 }
  steps_out = room / step
  phase = frame % (2 * steps_out)
  min(phase, 2 * steps_out - phase) * step
}

// What the box has at one place, or none if it isn't there.
pub spec fn MovingBox.pixel_for(
  self,
  format: Format,
  area: Area,
  x: Position,
  row: Position,
  frame: Frame,
) -> Int? {
  require @fits(area)

  (left, top) = (@left(area, frame), @top(area, frame))
  if not (left <= x < left + @width and top <= row < top + @height) { return none }
  format.encode(@color)
}

pub fn MovingBox.draw(
  self,
  edit line: [u8],
  format: Format,
  area: Area,
  row: Position,
  frame: Frame,
) {
  require @fits(area), area.right * format.pixel_size <= line.size
  claim every x in 0..0x8000_0000 {
    format.pixel_at(line, x)
      == (@pixel_for(format, area, x, row, frame) else format.pixel_at(old line, x))
  }

  top = @top(area, frame)
  if not top <= row < top + @height { return }

  left = @left(area, frame)
  runs.paint(edit line, format, left, left + @width, format.encode(@color))
}
