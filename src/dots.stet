// Fine lines on a terminal, drawn with Braille characters, which have 2 by 4 dots in each cell.
import extra/tui { Color }

pub const columns_per_cell = 2
pub const rows_per_cell = 4

const blank_braille = 0x2800
const dot_bits: [[u8; 2]; 4] = [[0x01, 0x08], [0x02, 0x10], [0x04, 0x20], [0x40, 0x80]]

// A cell has one color, which is that of the last dot drawn in it.
data Cell { bits: u8 = 0, color: Color = :usual }

pub type Dots { cells: Map<(Int, Int), Cell> = Map() }

pub fn Dots.new() -> Dots { Dots {} }

pub fn Dots.add(edit self, x: Int, y: Int, color: Color) {
  edit cell =
    @cells.get_or_insert((x.floor_div(columns_per_cell), y.floor_div(rows_per_cell)), Cell {})
  cell.bits |= dot_bits[y.floor_mod(rows_per_cell)][x.floor_mod(columns_per_cell)]
  cell.color = color
}

pub fn Dots.at(self, column: Int, row: Int) -> (Char, Color)? {
  cell = try @cells.get((column, row))
  (Char.of(blank_braille + u32(cell.bits)) else panic("all 256 patterns exist"), cell.color)
}

test "dots in one cell make one character" {
  var dots = Dots.new()
  dots.add(2, 4, :red)
  dots.add(3, 7, :blue)
  expect dots.at(1, 1) == ('⢁', :blue) and dots.at(0, 0) is none
}
