import ./src/moving_box { MovingBox, Outline }
import ./src/pixel { Color, black, white }
import ./src/stamp { Stamp }

// Small enough that a generated test can fill whole lines.
type Width = i32 where 1 <= it <= 300

type ValidPattern = Pattern where not (it is :grid(grid) and not grid.is_valid())

const gray = Color { red: 0x80, green: 0x80, blue: 0x80 }

// Takes Ints, so that a test needn't convert the numbers that it works out.
fn resolution_of(width: Int, height: Int) -> Resolution {
  Resolution { width: i32(width), height: i32(height) }
}

// Makes a call on a line whose bytes are all A5, and reads it back as a number for each pixel.
fn pixels_after(format: Format, width: Int, call: fn(edit [u8]) fails Problem) -> List<Int> {
  size = pixel_size(format)
  var line = List.filled(width * size, u8(0xa5))
  call(edit line)
  line.chunks(size).map(word)
}

fn filled(pattern: Pattern, format: Format, resolution: Resolution, row: Int) -> List<Int> {
  pixels_after(format, resolution.width, line => {
    fill(edit line, i32(row), resolution, format, pattern)
  })
}

fn marked(marks: Marks, format: Format, resolution: Resolution, frame: Int, row: Int) -> List<Int> {
  pixels_after(format, resolution.width, line => {
    mark(edit line, i32(row), resolution, format, frame, marks)
  })
}

fn word(bytes: [u8]) -> Int {
  var value = 0
  for byte in reverse bytes { value = value * 256 + byte }
  value
}

// Pixels as text: # is white, . is black, o is gray and - is a pixel that's still all A5.
table symbol(format: Format, pixel: Int) -> Str {
  _                    | 0           => "."
  :rgb565              | 0xffff      => "#"
  :rgb888 or :xrgb8888 | 0xff_ffff   => "#"
  :rgb565              | 0x8410      => "o"
  :rgb888 or :xrgb8888 | 0x80_8080   => "o"
  :rgb565              | 0xa5a5      => "-"
  :rgb888              | 0xa5_a5a5   => "-"
  :xrgb8888            | 0xa5a5_a5a5 => "-"
  _                    | _           => "?"
}

fn text_of(format: Format, pixels: [Int]) -> Text {
  pixels.map(pixel => symbol(format, pixel)).join("")
}

// Makes a call on a buffer of this many bytes, which has to refuse it and leave the buffer alone.
fn expect_refused(problem: Problem, size: Int, call: fn(edit [u8]) fails Problem) {
  var buffer = List.filled(size, u8(0xa5))
  expect call(edit buffer) fails (problem)
  expect buffer.all(byte => byte == 0xa5)
}

// The same for the first problem that's present. If none is, the call has to succeed.
fn expect_first_problem(problems: [(Bool, Problem)], size: Int, call: fn(edit [u8]) fails Problem) {
  if problems.first_where(((is_present, _)) => is_present) is some((_, problem)) {
    expect_refused(problem, size, call)
  } else {
    var buffer = List.filled(size, u8(0xa5))
    expect call(edit buffer) succeeds
  }
}

// What any pattern does with the buffer

test "a line is refused, and the buffer is left alone" (format: Format, pattern: ValidPattern) {
  size = 4 * pixel_size(format)
  (width, height, row, buffer_size, problem) = each(
    (0, 3, 0, size, Problem.bad_resolution),
    (-4, 3, 0, size, Problem.bad_resolution),
    (4, 0, 0, size, Problem.bad_resolution),
    (4, -3, -4, size, Problem.bad_resolution),
    (4, 3, -1, size, Problem.bad_row),
    (4, 3, 3, size, Problem.bad_row),
    (4, 3, 2, size - 1, Problem.short_buffer),
    (4, 3, 2, 0, Problem.short_buffer),
    (0x7fff_ffff, 3, 2, size, Problem.short_buffer),
  )

  expect_refused(problem, buffer_size, buffer => {
    fill(edit buffer, i32(row), resolution_of(width, height), format, pattern)
  })
}

test "a call with several problems names the first" {
  (width, row, spacing, buffer_size) = (each(4, 0), each(2, 3), each(2, 0), each(8, 7))
  problems = [
    (width == 0, Problem.bad_resolution),
    (row == 3, Problem.bad_row),
    (spacing == 0, Problem.bad_grid),
    (buffer_size == 7, Problem.short_buffer),
  ]

  pattern = Pattern.grid(Grid { spacing: i32(spacing), line_width: 1 })
  expect_first_problem(problems, buffer_size, buffer => {
    fill(edit buffer, i32(row), resolution_of(width, 3), :rgb565, pattern)
  })
}

test describe {
  :bad_resolution => "the width and the height must be at least 1"
  :bad_row        => "the row is outside the frame"
  :bad_grid       => "a grid's spacing and line width must be at least 1"
  :short_buffer   => "the buffer is too short for one line"
  :bad_frame      => "the frame number is negative"
  :bad_stamp      => "a stamp's cell width must be at least 1, and it must fit inside the frame's edges"
  :bad_box        => "a box's size must be at least 1 and its steps and outline thickness at least 0, with room for a step"
}

test "a whole line is written, and no more" (format: Format, pattern: ValidPattern, width: Width) {
  size = Int(width) * pixel_size(format)
  var zeros = List.filled(size + 70, u8(0)), ones = List.filled(size + 70, u8(0xff))
  fill(edit zeros, 4, resolution_of(width, 9), format, pattern)
  fill(edit ones, 4, resolution_of(width, 9), format, pattern)

  expect zeros[..size] == ones[..size]
  expect zeros[size..].all(byte => byte == 0)
  expect ones[size..].all(byte => byte == 0xff)
}

// Bars

const bar_pixels: List<Int> = [0xffffff, 0xffff00, 0xffff, 0xff00, 0xff00ff, 0xff0000, 0xff, 0]

expect filled(:bars, :xrgb8888, resolution_of(8, 1), 0) == bar_pixels

expect filled(:bars, :rgb565, resolution_of(8, 1), 0)
  == [0xffff, 0xffe0, 0x7ff, 0x7e0, 0xf81f, 0xf800, 0x1f, 0]

expect filled(:bars, :rgb888, resolution_of(3, 1), 0) == [0xffffff, 0xffff, 0xff0000]
expect filled(:bars, :rgb888, resolution_of(1, 1), 0) == [0xffffff]

test "the bars come in order, and their widths differ by at most a pixel" (width: Width) {
  line = filled(:bars, each(Format.rgb888, Format.xrgb8888), resolution_of(width, 2), 1)
  widths = bar_pixels.map(bar => line.count(pixel => pixel == bar))

  expect line == bar_pixels.flat_map(bar => line.filter(pixel => pixel == bar))
  expect widths.all(a => widths.all(b => a - b <= 1))
}

// Grids

fn grid_picture(grid: Grid, width: Int, height: Int) -> List<Text> {
  resolution = resolution_of(width, height)
  List.filled_by(height, row => text_of(:rgb888, filled(:grid(grid), :rgb888, resolution, row)))
}

test "a spacing that lands on the last row and column gives even cells" {
  expect grid_picture(Grid { spacing: 3, line_width: 1 }, 10, 7) == [
    "##########",
    "#..#..#..#",
    "#..#..#..#",
    "##########",
    "#..#..#..#",
    "#..#..#..#",
    "##########",
  ]
}

test "any other spacing gets a whole line at the far edges" {
  expect grid_picture(Grid { spacing: 5, line_width: 2 }, 15, 8) == [
    "###############",
    "###############",
    "##...##...##.##",
    "##...##...##.##",
    "##...##...##.##",
    "###############",
    "###############",
    "###############",
  ]
}

expect grid_picture(Grid { spacing: 0x7fff_ffff, line_width: 1 }, 4, 3) == ["####", "#..#", "####"]
expect grid_picture(Grid { spacing: 2, line_width: 2 }, 5, 5).all(row => row == "#####")
expect grid_picture(Grid { spacing: 9, line_width: 0x7fff_ffff }, 2, 3) == ["##", "##", "##"]
expect grid_picture(Grid { spacing: 9, line_width: 1 }, 1, 1) == ["#"]

test "the edges of the frame are lines" (spacing: Width, line_width: Width, width: Width) {
  rows = grid_picture(Grid { spacing, line_width }, width, 7)

  expect rows[0] == "#".repeat(Int(width)) and rows[6] == rows[0]
  expect rows.all(row => row.starts_with("#") and row.ends_with("#"))
}

test "a row crosses a line at each multiple of the spacing" (
  format: Format,
  spacing: Width,
  width: Width,
) {
  line_width = i32(each(1, 2, 17))
  var expected = List.filled(Int(width), 0)
  starts = List.filled_by(Int(width).ceil_div(spacing), n => n * spacing)
  for start in starts + [Int(width) - line_width] {
    expected[max(start, 0)..min(start + line_width, Int(width))].fill(Int(format.encode(white)))
  }

  // If the lines leave any gap, this row is in it.
  expect filled(:grid(Grid { spacing, line_width }), format, resolution_of(width, 1000), line_width)
    == expected
}

test "a grid with no spacing or no line width is refused" {
  grid =
    each(Grid { spacing: each(0, -1), line_width: 1 }, Grid { spacing: 4, line_width: each(0, -1) })
  expect_refused(:bad_grid, 8, buffer => {
    fill(edit buffer, 0, resolution_of(4, 3), :rgb565, :grid(grid))
  })
}

// Ramps

const to_white = Ramp { start: black, end: white }

// Takes a pixel apart into red, green and blue.
fn channels(format: Format, pixel: Int) -> [Int; 3] {
  if format is :rgb565 {
    [pixel >> 11, (pixel >> 5) & 63, pixel & 31]
  } else {
    [pixel >> 16, (pixel >> 8) & 255, pixel & 255]
  }
}

fn across(ramp: Ramp, format: Format, width: i32) -> List<Int> {
  filled(:horizontal_ramp(ramp), format, resolution_of(width, 1), 0)
}

expect across(to_white, :rgb888, 1) == [0]
expect across(to_white, :rgb888, 2) == [0, 0xffffff]
expect across(to_white, :rgb565, 2) == [0, 0xffff]
expect across(to_white, :xrgb8888, 4) == [0, 0x555555, 0xaaaaaa, 0xffffff]
expect across(to_white, :xrgb8888, 256) == List.filled_by(256, level => level * 0x010101)

test "each channel goes its own way" {
  start = Color { red: 0x10, green: 0xff, blue: 0x77 }
  end = Color { red: 0x50, green: 0xfb, blue: 0x77 }
  expect across(Ramp { start, end }, :rgb888, 5)
    == [0x10ff77, 0x20fe77, 0x30fd77, 0x40fc77, 0x50fb77]
}

test "a ramp goes from end to end, and never backward" (ramp: Ramp, format: Format, steps: Width) {
  line = across(ramp, format, steps + 1)
  expect line.first() == Int(format.encode(ramp.start))
  expect line.last() == Int(format.encode(ramp.end))

  for channel in 0..3 {
    levels = line.map(pixel => channels(format, pixel)[channel])
    expect levels.is_sorted() or levels.reversed().is_sorted()

    // Each level is the nearest to the straight line, or the higher of two.
    (start, end) = (levels[0], levels[steps])
    for x, level in levels {
      expect -steps < 2 * ((level - start) * steps - (end - start) * x) <= steps
    }
  }
}

test "a vertical ramp is a horizontal one on its side" (ramp: Ramp, format: Format, height: Width) {
  for row, pixel in across(ramp, format, height) {
    expect filled(:vertical_ramp(ramp), format, resolution_of(3, height), row)
      == [pixel, pixel, pixel]
  }
}

fn band_widths(pixels: [Int]) -> List<Int> {
  pixels.chunks_by(pixel => pixel).map(band => band.size)
}

// Every band's edge falls on a pixel that's exactly halfway between two levels.
test "a ramp whose levels divide its length has equal bands" {
  ramp = Ramp { start: Color { red: 9, green: 9, blue: 9 }, end: black }
  down = List.filled_by(
    1081,
    row => filled(:vertical_ramp(ramp), :rgb888, resolution_of(1, 1081), row)[0],
  )

  expect band_widths(each(across(ramp, :rgb888, 1081), down))
    == [61, 120, 120, 120, 120, 120, 120, 120, 120, 60]
}

test "swapping a ramp's colors gives its mirror image" {
  to_black = Ramp { start: white, end: black }
  expect across(to_black, :rgb888, 15) == across(to_white, :rgb888, 15).reversed()
}

test "a gray ramp in RGB565 is straight in each channel, even where that tints it" {
  ramp = Ramp { start: black, end: Color { red: 0x98, green: 0x98, blue: 0x98 } }
  expect across(ramp, :rgb565, 1920)[1642] == 0x7c2f  // A panel shows this as 7B867B.
}

// This row's place on the straight line is 251.49998.
expect filled(:vertical_ramp(to_white), :rgb888, resolution_of(1, 26_448), 26_084) == [0xfbfbfb]

// At these heights, a level times the height doesn't fit in 32 bits, or only just does.
test "the tallest ramps still reach their ends" (ramp: Ramp, format: Format) {
  height = i32(each(16_777_218, 1_000_000_007, 0x7fff_ffff))
  pattern = Pattern.vertical_ramp(ramp)

  expect filled(pattern, format, resolution_of(1, height), 0) == [Int(format.encode(ramp.start))]
  expect filled(pattern, format, resolution_of(1, height), height - 1)
    == [Int(format.encode(ramp.end))]
}

// Marks

const last_frame = 9_223_372_036_854_775_807

test "a call with no marks changes nothing" (format: Format, width: Width, height: Width) {
  line = marked(Marks {}, format, resolution_of(width, height), 0, height / 2)
  expect line.all(pixel => pixel == format.pixel_of_bytes(0xa5))
}

// Stamps

fn stamp_of(cell_width: i32) -> Marks { Marks { stamp: Stamp { cell_width } } }

fn stamp_text(resolution: Resolution, frame: Int, row: Int) -> Text {
  text_of(:xrgb8888, marked(stamp_of(1), :xrgb8888, resolution, frame, row))
}

fn unspaced(text: Str) -> Text { text.replace(" ", "") }

expect stamp_text(resolution_of(36, 8), 5, 6)
  == unspaced("- #. .............### .............##. -")

expect stamp_text(resolution_of(36, 8), 65_535, 6)[3..19] == "#..............."
expect stamp_text(resolution_of(36, 8), 65_536, 6)[3..19] == "................"
expect stamp_text(resolution_of(36, 8), last_frame, 6)[3..19] == "#..............."

expect stamp_text(resolution_of(36, 70_000), 0, 65_541)
  == unspaced("- #. ................ .............#.# -")

test "the first and last rows have no stamp" {
  expect stamp_text(resolution_of(36, 8), 5, each(0, 7)) == "-".repeat(36)
}

test "a camera can read the frame and the row back" (format: Format, number: u32, above: u32) {
  cell_width = each(1, 2, 7, 16, 22, 33)
  (frame, row) = (Int(number) * 1_000_003, i32(1 + above % 0x7fff_fffd))
  resolution = resolution_of(34 * cell_width + 3, 0x7fff_ffff)
  line = marked(stamp_of(i32(cell_width)), format, resolution, frame, row)
  expect [line[0]] + line.last_items(2) == List.filled(3, Int(format.pixel_of_bytes(0xa5)))

  cells = line[1..line.size - 2].chunks(cell_width).map(cell => {
    expect cell.all(pixel => pixel == 0) or cell.all(pixel => pixel == format.encode(white))
    if cell[0] == 0 { 0 } else { 1 }
  })

  // In Gray code, a 1 says that a bit differs from the one before it.
  var frame_read = 0, row_read = 0
  for cell in cells[2..18] { frame_read = frame_read * 2 + (frame_read + cell) % 2 }
  for cell in cells[18..] { row_read = row_read * 2 + cell }
  expect cells[..2] == [1, 0]
  expect (frame_read, row_read) == (frame % 65_536, Int(row) % 65_536)
}

test "a stamp that doesn't fit is refused, even on a row that it doesn't cross" {
  (cell_width, width, height) = each(
    (1, 35, 8),
    (1, 36, 2),
    (4, 137, 8),
    (0, 36, 8),
    (-1, 36, 8),
    (0x7fff_ffff, 36, 8),
    (126_322_568, 36, 8),  // In 32 bits, 34 of these would come to 16.
  )

  (row, marks) = (i32(each(0, 1)), stamp_of(i32(cell_width)))
  expect_refused(:bad_stamp, 400, buffer => {
    mark(edit buffer, row, resolution_of(width, height), :rgb565, 0, marks)
  })
}

expect marked(stamp_of(4), :rgb565, resolution_of(138, 3), 0, 1)[136..] == [0xffff, 0xa5a5]

// Boxes

fn box_of(width: i32, height: i32, step_across: i32, step_down: i32) -> MovingBox {
  MovingBox { width, height, step_across, step_down, color: gray }
}

const small_box = Marks { box: box_of(3, 2, 2, 1) }

// Finds the first gray pixel of a frame in RGB565, as a column and a row.
fn corner(marks: Marks, resolution: Resolution, frame: Int) -> (Int, Int)? {
  var line = List.filled(Int(resolution.width) * 2, u8(0xa5))
  for row in 0..resolution.height {
    mark(edit line, row, resolution, :rgb565, frame, marks)
    if line.find_bytes([0x10, 0x84]) is some(at) { return (at / 2, Int(row)) }
  }

  none
}

test "the box turns round where a whole step doesn't fit" {
  corners = [(1, 1), (3, 2), (5, 1), (7, 2), (5, 1), (3, 2), (1, 1), (3, 2)]
  for frame, expected in corners {
    expect corner(small_box, resolution_of(12, 5), frame) == expected
  }
}

test "the box changes only its own pixels" (format: Format) {
  row = i32(each(0..5))
  var expected = List.filled(12, Int(format.pixel_of_bytes(0xa5)))
  if row is 2 | 3 { expected[7..=9].fill(Int(format.encode(gray))) }
  expect marked(small_box, format, resolution_of(12, 5), 3, row) == expected
}

test "marking a line again doesn't erase the earlier box" {
  marks = Marks { box: MovingBox { ..box_of(3, 2, 2, 1), color: Color { ..black, red: 255 } } }
  line = pixels_after(:rgb888, 12, buffer => {
    for frame in [0, 3] {
      mark(edit buffer, 2, resolution_of(12, 5), :rgb888, frame, marks)
    }
  })

  expect line == List.filled_by(12, x => if x is 1..=3 | 7..=9 { 0xff0000 } else { 0xa5a5a5 })
}

test "each direction turns by itself" {
  (frame, expected) =
    each((231, (1849, 925)), (232, (1841, 929)), (254, (1665, 1009)), (462, (1, 177)))
  expect corner(Marks { box: box_of(64, 64, 8, 4) }, resolution_of(1920, 1080), frame) == expected
}

test "the box stays to the right of the stamp, up to the last frame" {
  marks = Marks { ..stamp_of(4), box: box_of(32, 766, 16, 0) }
  (frame, left) = each((0, 137), (74, 1321), (75, 1305), (last_frame, 1241))
  expect corner(marks, resolution_of(1366, 768), frame) == (left, 1)

  line = marked(marks, :rgb565, resolution_of(1366, 768), frame, 766)
  expect line[..137] == marked(stamp_of(4), :rgb565, resolution_of(1366, 768), frame, 766)[..137]
  expect line[left..left + 32].all(pixel => pixel == 0x8410)
  expect line.count(pixel => pixel == 0xa5a5) == 1366 - 136 - 32
}

// A slow model of one direction, which takes the box through every frame. It may cover `low` to
// `high`, including both.
fn walked(low: Int, high: Int, size: Int, step: Int, frame: Int) -> Int {
  var at = low, move = step
  for _ in 0..frame {
    if at + move < low or at + move + size - 1 > high { move = -move }
    at += move
  }

  at
}

type Small = i32 where 0 <= it <= 12

// The numbers for a generated box, across and then down. `spare` gives it more room than it needs.
data BoxNumbers { size: (Small, Small), step: (Small, Small), spare: (Small, Small) }

// A box, the marks and the frame that it's in, and where a walk has taken it.
data Scene { box: MovingBox, marks: Marks, resolution: Resolution, left: Int, top: Int }

// A cell width of 0 gives no stamp.
fn scene_of(numbers: BoxNumbers, cell_width: Small, frame: Int) -> Scene {
  BoxNumbers { size, step, spare } = numbers
  box = box_of(size.0 + 1, size.1 + 1, step.0, step.1)
  low = 1 + 34 * cell_width
  width = low + box.width + box.step_across + 3 * spare.0 + 1
  height = 1 + box.height + box.step_down + 3 * spare.1 + 1
  Scene {
    box,
    marks: if cell_width == 0 { Marks { box } } else { Marks { ..stamp_of(cell_width), box } },
    resolution: resolution_of(width, height),
    left: walked(low, width - 2, box.width, box.step_across, frame),
    top: walked(1, height - 2, box.height, box.step_down, frame),
  }
}

test "the box is where a walk through every frame takes it" (numbers: BoxNumbers, frame: u8) {
  Scene { box, marks, resolution, left, top } = scene_of(numbers, each(0, 2), frame)
  for row in 0..resolution.height {
    var expected = marked(Marks { ..marks, box: none }, :rgb565, resolution, frame, row)
    if top <= row < top + box.height { expected[left..left + box.width].fill(0x8410) }
    expect marked(marks, :rgb565, resolution, frame, row) == expected
  }
}

test "the box can cross the tallest frame" {
  (step, frame, top) = each(
    (1, 0x7fff_fffc, 0x7fff_fffd),
    (1, 0x7fff_fffd, 0x7fff_fffc),
    (1, 0xffff_fff8, 1),
    (0x7fff_fffc, last_frame, 0x7fff_fffd),
  )

  (marks, resolution) = (Marks { box: box_of(1, 1, 0, i32(step)) }, resolution_of(3, 0x7fff_ffff))
  for row in top - 1..=top + 1 {
    expect (marked(marks, :rgb565, resolution, frame, row)[1] == 0x8410) == (row == top)
  }
}

expect corner(Marks { box: box_of(3, 2, 7, 1) }, resolution_of(12, 5), 1) == (8, 2)
expect corner(Marks { box: box_of(10, 3, 0, 0) }, resolution_of(12, 5), 9) == (1, 1)

test "a box that can't take a step is refused, even on a row that it doesn't cross" {
  (marks, resolution) = each(
    (Marks { ..stamp_of(1), box: box_of(1, 1, 0, 0) }, resolution_of(36, 8)),
    (
      Marks { box: box_of(1, 1, 0, 0) },
      each(resolution_of(1, 5), resolution_of(2, 5), resolution_of(12, 2)),
    ),
    (Marks { box: box_of(3, 2, each(8, -1, 0x7fff_ffff), 1) }, resolution_of(12, 5)),
    (Marks { box: box_of(3, 2, 2, each(2, -1, 0x7fff_ffff)) }, resolution_of(12, 5)),
    (Marks { box: box_of(each(11, 0, -1), 2, 0, 1) }, resolution_of(12, 5)),
    (Marks { box: box_of(3, each(4, 0, -1), 2, 0) }, resolution_of(12, 5)),
  )

  row = i32(each(0, 1))
  expect_refused(:bad_box, 72, buffer => mark(edit buffer, row, resolution, :rgb565, 0, marks))
}

// Outlines

// At 20x12, this box is in columns 7 to 9 of rows 4 and 5 in frame 3.
fn outlined(thickness: i32, color: Color = white) -> Marks {
  Marks { box: MovingBox { ..box_of(3, 2, 2, 1), outline: Outline { thickness, color } } }
}

fn marks_picture(marks: Marks, format: Format, resolution: Resolution, frame: Int) -> List<Text> {
  List.filled_by(Int(resolution.height), row => {
    text_of(format, marked(marks, format, resolution, frame, row))
  })
}

fn blank_rows(count: Size) -> List<Text> { List.filled(count, "-".repeat(20)) }

test "an outline goes round the outside of the box" (format: Format) {
  expect marks_picture(outlined(1), format, resolution_of(20, 12), 3)
    == blank_rows(3)
      + [
        "------#####---------",
        "------#ooo#---------",
        "------#ooo#---------",
        "------#####---------",
      ]
      + blank_rows(5)
}

test "a thicker outline has square corners, and moves with the box" (format: Format) {
  expect marks_picture(outlined(2), format, resolution_of(20, 12), 3)
    == blank_rows(2)
      + [
        "-----#######--------",
        "-----#######--------",
        "-----##ooo##--------",
        "-----##ooo##--------",
        "-----#######--------",
        "-----#######--------",
      ]
      + blank_rows(4)

  expect marks_picture(outlined(2), format, resolution_of(20, 12), 4)
    == blank_rows(3)
      + [
        "-------#######------",
        "-------#######------",
        "-------##ooo##------",
        "-------##ooo##------",
        "-------#######------",
        "-------#######------",
      ]
      + blank_rows(3)
}

test "a thickness of 0 gives no outline, whatever its color" (format: Format, color: Color) {
  expect marks_picture(outlined(0, each(white, color)), format, resolution_of(20, 12), 3)
    == blank_rows(4)
      + [
        "-------ooo----------",
        "-------ooo----------",
      ]
      + blank_rows(6)
}

test "an outline has the format's nearest color" {
  (format, color, ink, untouched) = each(
    (Format.xrgb8888, Color { red: 0x12, green: 0x34, blue: 0x56 }, 0x0012_3456, 0xa5a5_a5a5),
    (Format.rgb565, gray, 0x8410, 0xa5a5),
  )

  row = i32(each(3..=6))
  middle = if row is 4 | 5 { Int(format.encode(gray)) } else { ink }
  expect marked(outlined(1, color), format, resolution_of(20, 12), 3, row)[5..=11]
    == [untouched, ink, middle, middle, middle, ink, untouched]
}

test "an outline shows a red box on the red bar" {
  (format, resolution) = (each(Format.all), resolution_of(1920, 1080))
  red = Color { red: 255, green: 0, blue: 0 }
  box = MovingBox {
    ..box_of(64, 64, 8, 4),
    color: red,
    outline: Outline { thickness: 4, color: black },
  }

  row = i32(each(636, 637, 641, 708, 709))
  var expected = filled(:bars, format, resolution, row)
  expect expected[1200..=1439].all(pixel => pixel == format.encode(red))
  if row is 637 | 708 { expected[1277..=1348].fill(0) }
  if row == 641 {
    expected[1277..=1280].fill(0)
    expected[1345..=1348].fill(0)
  }

  expect expected == pixels_after(format, 1920, line => {
    fill(edit line, row, resolution, format, :bars)
    mark(edit line, row, resolution, format, 160, Marks { box })
  })
}

test "an outline is cut off at the frame's edges" (format: Format) {
  expect marks_picture(outlined(2), format, resolution_of(9, 7), 0) == [
    "---------",
    "-ooo##---",
    "-ooo##---",
    "-#####---",
    "-#####---",
    "---------",
    "---------",
  ]

  expect marks_picture(outlined(2), format, resolution_of(9, 7), 2) == [
    "---------",
    "---#####-",
    "---#####-",
    "---##ooo-",
    "---##ooo-",
    "---#####-",
    "---------",
  ]
}

test "the thickest outline fills the box's area, and leaves the stamp alone" (format: Format) {
  stamped = marks_picture(stamp_of(1), format, resolution_of(43, 6), 1)
  beside_stamp = ["--------", "#######-", "##ooo##-", "##ooo##-", "#######-", "--------"]

  marks = Marks { ..stamp_of(1), box: outlined(0x7fff_ffff).box }
  expect marks_picture(marks, format, resolution_of(43, 6), 1)
    == List.filled_by(6, row => stamped[row][..35] + beside_stamp[row])
}

test "an outline is what's near the box, apart from the edges and the other marks" (
  numbers: BoxNumbers,
  thickness: Small,
  frame: u8,
) {
  Scene { box, marks: plain, resolution, left, top } = scene_of(numbers, each(0, 1), frame)
  Resolution { width, height } = resolution
  blue = Color { red: 0, green: 0, blue: 255 }
  marks = Marks { ..plain, box: MovingBox { ..box, outline: Outline { thickness, color: blue } } }
  for row in 0..height {
    var expected = marked(plain, :rgb565, resolution, frame, row)
    for x in 1..width - 1 {
      is_near = left - thickness <= x < left + box.width + thickness
        and top - thickness <= row < top + box.height + thickness
      if is_near and 0 < row < height - 1 and expected[x] == 0xa5a5 { expected[x] = 0x001f }
    }

    expect marked(marks, :rgb565, resolution, frame, row) == expected
  }
}

test "a negative thickness is a bad box, even on a row that it doesn't cross" {
  (marks, row) = (outlined(each(-1, i32.min_value())), i32(each(0, 4)))
  (frame, stamp, problem) = each(
    (3, marks.stamp, Problem.bad_box),
    (-1, marks.stamp, Problem.bad_frame),
    (3, stamp_of(0).stamp, Problem.bad_stamp),
  )

  expect_refused(problem, each(40, 0), buffer => {
    mark(edit buffer, row, resolution_of(20, 12), :rgb565, frame, Marks { ..marks, stamp })
  })
}

// What marking does with the buffer

test "marking needs the whole line, even where no mark reaches" {
  (marks, row) = (each(small_box, Marks {}), i32(each(0, 1)))
  expect_refused(:short_buffer, 35, buffer => {
    mark(edit buffer, row, resolution_of(12, 5), :rgb888, 0, marks)
  })
}

expect marked(Marks {}, :rgb888, resolution_of(12, 5), 0, 1) == List.filled(12, 0xa5a5a5)

test "a call to mark with several problems names the first" {
  (width, height) = each((40, 5), (0, 5), (40, 0))
  (row, frame, cell_width) = (each(1, -1, 5), each(0, -1), each(1, 0))
  (box_width, buffer_size) = (each(1, 0), each(80, 79, 0))
  problems = [
    (width == 0 or height == 0, Problem.bad_resolution),
    (row != 1, Problem.bad_row),
    (frame == -1, Problem.bad_frame),
    (cell_width == 0, Problem.bad_stamp),
    (box_width == 0, Problem.bad_box),
    (buffer_size < 80, Problem.short_buffer),
  ]

  marks = Marks { ..stamp_of(i32(cell_width)), box: box_of(i32(box_width), 1, 1, 1) }
  expect_first_problem(problems, buffer_size, buffer => {
    mark(edit buffer, i32(row), resolution_of(width, height), :rgb565, frame, marks)
  })
}
