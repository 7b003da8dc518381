// A row of black and white cells that tells a camera which frame and row a line came from.

import ./pixel { Format, Frame, Length, Pixel, Position, white }
import ./runs

// The stamp starts in column 1 of every row but the first and last. It has 34 cells, white for 1
// and black for 0: a 1, a 0, 16 bits of the frame in Gray code and 16 bits of the row, each highest
// first. The cell width is in pixels.
pub data Stamp { cell_width: i32 }

const cell_count = 34

// The column after the stamp's last.
pub fn Stamp.end(self) -> Int { 1 + cell_count * Int(@cell_width) }

pub fn Stamp.fits(self, width: Length, height: Length) -> Bool {
  @cell_width >= 1 and @end() < width and height >= 3
}

// The cells as one number, whose highest bit is the leftmost.
fn cells_for(frame: Frame, row: Position) -> Int {
  n = frame % 0x1_0000
  0x2_0000_0000 + (n ^ (n / 2)) * 0x1_0000 + row % 0x1_0000
}

pub fn Stamp.draw(
  self,
  edit line: [u8],
  format: Format,
  width: Length,
  height: Length,
  row: Position,
  frame: Frame,
) {
  require @fits(width, height), line.size == width * format.pixel_size

  if not 1 <= row < height - 1 { return }

  cells = cells_for(frame, row)
  ink = format.encode(white)
  for cell in 0..cell_count {
    start = 1 + cell * @cell_width

    // Black is 0. A branch on each bit would often be mispredicted, which doubles the time.
    pixel = Pixel((cells >> (cell_count - 1 - cell)) % 2) * ink
    runs.paint(edit line, format, start, start + @cell_width, pixel)
  }
}
