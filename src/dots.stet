// Fine lines on a terminal, drawn with Braille characters, which have 2 by 4 dots in each cell.
import extra/tui { Color }

pub const columns_per_cell = 2
pub const rows_per_cell = 4

const blank_braille = 0x2800
const dot_bits: [[u8; 2]; 4] = [[0x01, 0x08], [0x02, 0x10], [0x04, 0x20], [0x40, 0x80]]

// These two are positions, counted from the top left: of a character, and of one of its dots.
pub data Cell { column: Int, row: Int }
pub data Dot { x: Int, y: Int }

// The dots that are drawn in a cell. They have one color, which is that of the last.
data Pattern { bits: u8 = 0, color: Color = :usual }

pub type Dots { patterns: Map<Cell, Pattern> = Map() }

pub fn Dot.cell(self) -> Cell {
  Cell { column: @x.floor_div(columns_per_cell), row: @y.floor_div(rows_per_cell) }
}

pub fn Cell.dots_from(self, other: Cell) -> Int {
  (@column - other.column).abs() * columns_per_cell + (@row - other.row).abs() * rows_per_cell
}

pub fn Dots.new() -> Dots { Dots {} }

pub fn Dots.add(edit self, dot: Dot, color: Color) {
  edit pattern = @patterns.get_or_insert(dot.cell(), Pattern {})
  pattern.bits |= dot_bits[dot.y.floor_mod(rows_per_cell)][dot.x.floor_mod(columns_per_cell)]
  pattern.color = color
}

pub fn Dots.at(self, cell: Cell) -> (Char, Color)? {
  pattern = try @patterns.get(cell)
  (Char.of(blank_braille + u32(pattern.bits)) else panic("all 256 patterns exist"), pattern.color)
}

test "dots in one cell make one character" {
  var dots = Dots.new()
  dots.add(Dot { x: 2, y: 4 }, :red)
  dots.add(Dot { x: 3, y: 7 }, :blue)
  expect dots.at(Cell { column: 1, row: 1 }) == ('⢁', :blue)
  expect dots.at(Cell { column: 0, row: 0 }) is none
}
