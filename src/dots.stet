// A surface to draw on in braille, which has two dots across and four down in each cell.
import ./palette { Tint }

pub const dots_across = 2
pub const dots_down = 4

const blank_braille = 0x2800
const dot_bits: [[u8; 2]; 4] = [[0x01, 0x08], [0x02, 0x10], [0x04, 0x20], [0x40, 0x80]]

// In dots, from the top left.
pub data Point { x: F64, y: F64 }

pub data Ink { tint: Tint, background: Tint? = none }

// A cell has one ink, which is the last that was used in it.
pub data Cell { bits: u8, ink: Ink }

pub type Dots { columns: Size, rows: Size, cells: List<Cell?> }

// Returns the column and row of the cell that it's in.
pub fn Point.cell(self) -> (Int, Int) {
  (nearest(@x).floor_div(dots_across), nearest(@y).floor_div(dots_down))
}

pub fn Point.toward(self, other: Point, part: F64) -> Point {
  Point { x: @x + (other.x - @x) * part, y: @y + (other.y - @y) * part }
}

pub fn nearest(position: F64) -> Int {
  position.round().to_int() else panic("points are near the screen")
}

pub fn Cell.glyph(self) -> Char {
  Char.of(blank_braille + u32(@bits)) else panic("it's braille")
}

pub fn Dots.new(columns: Size, rows: Size) -> Dots {
  Dots { columns, rows, cells: List.filled(columns * rows, none) }
}

pub fn Dots.cell(self, column: Size, row: Size) -> Cell? { @cells[row * @columns + column] }

// Draws at least the nearest dot. What falls outside is clipped.
pub fn Dots.disc(edit self, center: Point, radius: F64, ink: Ink) {
  @set(nearest(center.x), nearest(center.y), ink)
  for y in nearest(center.y - radius)..=nearest(center.y + radius) {
    for x in nearest(center.x - radius)..=nearest(center.x + radius) {
      if (F64(x) - center.x).powi(2) + (F64(y) - center.y).powi(2) <= radius * radius {
        @set(x, y, ink)
      }
    }
  }
}

fn Dots.set(edit self, x: Int, y: Int, ink: Ink) {
  if not (0 <= x < @columns * dots_across and 0 <= y < @rows * dots_down) { return }
  at = y / dots_down * @columns + x / dots_across
  bits = (@cells[at]?.bits else 0) | dot_bits[y % dots_down][x % dots_across]
  @cells[at] = Cell { bits, ink }
}

test "dots share a cell, and those outside are clipped" {
  var dots = Dots(2, 1)
  for (x, y) in [(0.0, 0.0), (1.0, 3.0), (-1.0, 0.0), (4.0, 0.0), (2.0, 4.0)] {
    dots.disc(Point { x, y }, 0.0, Ink { tint: palette.chalk })
  }

  expect dots.cell(0, 0)?.glyph() == '⢁' and dots.cell(1, 0) is none
}
