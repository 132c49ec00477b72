// The slope is a honeycomb of cells, numbered row by row from the top. Long and short rows take
// turns, so that a cell's six neighbors are always the same distances away in that numbering.
import ./point { Point }

pub const short_row = 96
pub const row_count = 96
const long_row = short_row + 1
const row_pair = long_row + short_row
pub const cell_count = row_pair * row_count / 2

// These are in meters.
pub const cell_spacing = 0.25
pub const row_spacing = cell_spacing * 0.866
pub const width = F64(short_row) * cell_spacing
pub const length = F64(row_count - 1) * row_spacing

// Heights are counted in tenths of a millimeter. One unit of water raises one cell by that much.
pub const units_per_cm = 100
pub const units_per_meter = 10_000.0

pub type Cell = Int where 0 <= it < cell_count
pub type Side = Int where 0 <= it < 6

// A number for each cell.
pub type Field = List<i32> where it.size == cell_count

pub fn zeros() -> Field { List.filled(cell_count, i32(0)) }

pub fn meters(height: i32) -> F64 { F64(height) / units_per_meter }

// A cell's row, and how many half cells it is from the left.
spec fn row_of(cell: Cell) -> Int { 2 * cell / row_pair }
spec fn halves_across(cell: Cell) -> Int { 2 * cell % row_pair }

// Whether two cells are side by side in one row, or half a cell apart in adjoining rows.
pub spec fn touches(a: Cell, b: Cell) -> Bool {
  apart = ((row_of(a) - row_of(b)).abs(), (halves_across(a) - halves_across(b)).abs())
  apart == (0, 2) or apart == (1, 1)
}

// Water that reaches an edge has left the slope. Every other cell has six neighbors.
pub fn is_edge(cell: Cell) -> Bool {
  claim result
    == not (0 < row_of(cell) < row_count - 1 and 1 < halves_across(cell) < 2 * short_row - 1)

  place = cell % row_pair
  is_row_end = place == 0 or place == short_row or place == long_row or place == row_pair - 1
  is_row_end or cell < long_row or cell >= cell_count - long_row
}

table stride(side: Side) -> Int {
  0    => short_row
  1    => long_row
  2    => 1
  3    => -1
  4    => -long_row
  else => -short_row
}

pub fn neighbor(cell: Cell, side: Side) -> Cell {
  require long_row <= cell < cell_count - long_row

  cell + stride(side)
}

// So a search of an inner cell's six sides misses nothing beside it, and never wraps round a row.
pub proof fn neighbors_are_all_that_touch(cell: Cell, other: Cell) {
  require not is_edge(cell)
  claim touches(cell, other) == any side in 0..6 { neighbor(cell, side) == other }
}

// How far a row's first cell is from the left, in cells.
pub fn indent(row: Int) -> F64 { F64(row % 2) / 2.0 }

// A row or a column that's off the slope counts as the nearest one on it.
pub fn cell_in(row: Int, column: Int) -> Cell {
  line = row.clamp(0, row_count - 1)
  line / 2 * row_pair + line % 2 * long_row + column.clamp(0, short_row - line % 2)
}

pub fn covers(point: Point) -> Bool { 0.0 <= point.x <= width and 0.0 <= point.y <= length }

pub fn cell_at(point: Point) -> Cell {
  row = (point.y / row_spacing).round().to_int_clamped(0, row_count - 1)
  cell_in(row, (point.x / cell_spacing - indent(row)).round().to_int_clamped(0, short_row))
}

pub fn center(cell: Cell) -> Point {
  place = cell % row_pair
  row = cell / row_pair * 2 + place / long_row
  Point { x: (F64(place % long_row) + indent(row)) * cell_spacing, y: F64(row) * row_spacing }
}
