// The stamp and the box together: where each may go, and what a marked line shows.

import ./moving_box { Area, MovingBox }
import ./pixel { Format, Frame, Length, Position }
import ./stamp { Stamp }

// What to draw on a line, so that one frame can be told from the next.
pub data Marks { stamp: Stamp? = none, box: MovingBox? = none }

// The box and its outline stay off the frame's first and last row and column, and off the stamp's
// columns.
pub fn Marks.box_area(self, width: Length, height: Length) -> Area {
  require if @stamp is some(stamp) { stamp.fits(width, height) } else { true }

  left = if @stamp is some(stamp) { stamp.end() } else { 1 }
  Area { left, top: 1, right: width - 1, bottom: height - 1 }
}

// These two spell out what's refused, so that a slip in the code's own tests can't agree with them.
pub spec fn Marks.has_bad_stamp(self, width: Int, height: Int) -> Bool {
  @stamp is some(stamp) and (stamp.cell_width < 1 or @stamp_width() >= width - 1 or height < 3)
}

pub spec fn Marks.has_bad_box(self, width: Int, height: Int) -> Bool {
  @box is some(box)
    and (box.width < 1
      or box.height < 1
      or box.step_across < 0
      or box.step_down < 0
      or box.outline.thickness < 0
      or box.width + box.step_across > width - 2 - @stamp_width()
      or box.height + box.step_down > height - 2)
}

pub spec fn Marks.stamp_width(self) -> Int {
  if @stamp is some(stamp) { 34 * stamp.cell_width } else { 0 }
}

pub spec fn Marks.fit(self, width: Int, height: Int) -> Bool {
  not @has_bad_stamp(width, height) and not @has_bad_box(width, height)
}

// What a frame's marks have at one place, or none where they leave the line alone. proved.stet has
// the rules that it keeps.
pub spec fn Marks.pixel_for(
  self,
  format: Format,
  width: Length,
  height: Length,
  x: Position,
  row: Position,
  frame: Frame,
) -> Int? {
  require @fit(width, height)

  if @box is some(box)
      and box.pixel_for(format, @box_area(width, height), x, row, frame) is some(pixel) {
    return pixel
  }

  if @stamp is some(stamp) { stamp.pixel_for(format, height, x, row, frame) } else { none }
}
