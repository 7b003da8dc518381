// What a method of filling a horizontal ramp has to write.

import ../pixel { Format, Length, Levels, Position }
import ./exact

// A ramp that's laid out over a line, with its ends in the format's levels. Each method's `fill`
// takes the four fields one by one, since passing a Target takes more time and more stack.
pub type Target {
  pub readonly format: Format,
  pub readonly width: Length,
  pub readonly start: Levels,
  pub readonly end: Levels,
}
  claim @format.has_levels(@start) and @format.has_levels(@end)

pub inline fn Target.new(format: Format, width: Length, start: Levels, end: Levels) -> Target {
  proved require format.has_levels(start), format.has_levels(end)

  Target { format, width, start, end }
}

// How many bytes the line has.
pub inline fn Target.size(self) -> Int { @width * @format.pixel_size }

pub spec fn Target.pixel_for(self, x: Position) -> Int {
  require x < @width

  exact.pixel_for(@format, @start, @end, @width, x)
}
