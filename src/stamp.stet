// A row of black and white cells that tells a camera which frame and row a line came from.

import ./pixel { Format, Frame, Length, Pixel, Position, white }
import ./runs

// The stamp starts in column 1 of every row but the first and last. It has 34 cells, white for 1
// and black for 0: a 1, a 0, 16 bits of the frame in Gray code and 16 bits of the row, each highest
// first. The cell width is in pixels.
pub data Stamp { cell_width: i32 }

const cell_count = 34

// The column after the stamp's last.
pub fn Stamp.end(self) -> Int { 1 + cell_count * Int(@cell_width) }

pub fn Stamp.fits(self, width: Length, height: Length) -> Bool {
  @cell_width >= 1 and @end() < width and height >= 3
}

// The cells as one number, whose highest bit is the leftmost.
pub fn cells_for(frame: Frame, row: Position) -> Int {
  n = frame % 0x1_0000
  0x2_0000_0000 + (n ^ (n / 2)) * 0x1_0000 + row % 0x1_0000
}

// Black is 0. A branch on the cell's bit would often be mispredicted, which doubles a stamp's time.
fn cell_pixel(ink: Pixel, cells: Int, cell: Int) -> Pixel {
  require cells >= 0, 0 <= cell < cell_count
  claim result == 0 or result == ink

  Pixel((cells >> (cell_count - 1 - cell)) % 2) * ink
}

// What the stamp has at one place, or none if it isn't there.
pub spec fn Stamp.pixel_for(
  self,
  format: Format,
  height: Length,
  x: Position,
  row: Position,
  frame: Frame,
) -> Int? {
  require @cell_width >= 1

  if not (1 <= row < height - 1 and 1 <= x < @end()) { return none }
  cell_pixel(format.encode(white), cells_for(frame, row), (x - 1) / @cell_width)
}

pub fn Stamp.draw(
  self,
  edit line: [u8],
  format: Format,
  width: Length,
  height: Length,
  row: Position,
  frame: Frame,
) {
  require @fits(width, height), line.size == width * format.pixel_size
  claim every x in 0..width {
    format.pixel_at(line, x)
      == (@pixel_for(format, height, x, row, frame) else format.pixel_at(old line, x))
  }

  if not 1 <= row < height - 1 { return }

  (ink, cells) = (format.encode(white), cells_for(frame, row))
  for cell in 0..cell_count {
    invariant every x in 0..width {
      format.pixel_at(line, x)
        == if 1 <= x < 1 + cell * @cell_width {
          cell_pixel(ink, cells, (x - 1) / @cell_width)
        } else {
          format.pixel_at(old line, x)
        }
    }

    start = 1 + cell * @cell_width
    prove every x in start..start + @cell_width { (x - 1) / @cell_width == cell }
    runs.paint(edit line, format, start, start + @cell_width, cell_pixel(ink, cells, cell))
  }
}
