import ../pixel { Color, Format, Length, Levels }
import ./exact

// Compares the line that a method fills with one that's worked out by dividing, a pixel at a time.
pub fn agrees_with_dividing(
  format: Format,
  width: Length,
  from: Color,
  to: Color,
  fill: fn(edit [u8], Levels, Levels),
) -> Bool {
  (start, end) = (format.levels(from), format.levels(to))
  var fast = List.filled(width * format.pixel_size, u8(0xa5))
  var plain = copy fast
  fill(edit fast, start, end)
  for x in 0..width {
    format.store(edit plain, x, exact.pixel_for(format, start, end, width, x))
  }

  fast == plain
}
