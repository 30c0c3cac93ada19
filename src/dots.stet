// Fine drawing on a terminal, with braille characters, which have 2 by 4 dots in each cell. On most
// terminals those dots are about as far apart across as down.
import extra/tui { Frame, Style }

pub const per_column = 2
pub const per_row = 4

const blank_braille = 0x2800
const dot_bits: [[u8; 2]; 4] = [[0x01, 0x08], [0x02, 0x10], [0x04, 0x20], [0x40, 0x80]]

data Cell { bits: u8 = 0, style: Style = Style {} }

pub type Dots { pub readonly width: Int, pub readonly height: Int, cells: Map<(Int, Int), Cell> }

pub fn Dots.new(columns: Int, rows: Int) -> Dots {
  Dots { width: columns * per_column, height: rows * per_row, cells: Map() }
}

// A cell has one style, which is that of its latest dot. Dots outside the area are left out.
pub fn Dots.set(edit self, point: (Int, Int), style: Style) {
  (x, y) = point
  if not (0 <= x < @width and 0 <= y < @height) { return }
  edit cell = @cells.get_or_insert((x / per_column, y / per_row), Cell {})
  cell = Cell { bits: cell.bits | dot_bits[y % per_row][x % per_column], style }
}

pub fn Dots.line(edit self, from: (Int, Int), to: (Int, Int), style: Style) {
  (across, down) = (to.0 - from.0, to.1 - from.1)
  steps = max(max(across.abs(), down.abs()), 1)
  for step in 0..=steps {
    x = from.0 + (2 * across * step + steps).floor_div(2 * steps)
    y = from.1 + (2 * down * step + steps).floor_div(2 * steps)
    @set((x, y), style)
  }
}

// Paints the cells that have dots, starting at this column, and leaves the others as they are.
pub fn Dots.paint(self, edit frame: Frame, first_column: Int = 0) {
  for (column, row), cell in @cells {
    glyph = Char.of(u32(blank_braille + Int(cell.bits))) else panic("braille has all 256 patterns")
    frame.put(first_column + column, row, "{glyph}", cell.style)
  }
}

test "a line is drawn from end to end, and cut off at the edge" {
  var dots = Dots.new(3, 1), frame = Frame.new((4, 1))
  dots.line((-2, -2), (3, 3), Style {})
  dots.line((4, 0), (9, 0), Style {})
  dots.paint(edit frame)
  expect frame.text().trim() == "⠑⢄⠉"
}
