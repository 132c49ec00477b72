// Reads a value between the cells' centers, from the three that are nearest.
import ../rules/grid { Cell, Field, cell_in }
import ../rules/point { Point }

pub type Blend { a: Cell, b: Cell, c: Cell, share_b: F64, share_c: F64 }

pub fn Blend.new(place: Point) -> Blend {
  rows = (place.y / grid.row_spacing).clamp(0.0, F64(grid.row_count - 1))
  row = rows.floor().to_int_clamped(0, grid.row_count - 2)
  down = rows - F64(row)

  // Leaning the columns over turns the honeycomb into squares, each of which is two triangles.
  columns = place.x / grid.cell_spacing - grid.indent(row) - down / 2.0
  column = columns.floor().to_int_clamped(-2, grid.short_row + 1)
  across = (columns - F64(column)).clamp(0.0, 1.0)
  below = column + row % 2
  (b, c) = (cell_in(row, column + 1), cell_in(row + 1, below))
  if across + down <= 1.0 {
    Blend { a: cell_in(row, column), b, c, share_b: across, share_c: down }
  } else {
    Blend { a: cell_in(row + 1, below + 1), b, c, share_b: 1.0 - down, share_c: 1.0 - across }
  }
}

pub fn Blend.of(self, value: fn(Cell) -> F64) -> F64 {
  value(@a) * (1.0 - @share_b - @share_c) + value(@b) * @share_b + value(@c) * @share_c
}

// The height at any point, in meters.
pub fn height_at(heights: Field, place: Point) -> F64 {
  Blend(place).of(cell => grid.meters(heights[cell]))
}

test "blending the cells' own centers gives back the point" {
  place = Point { x: each(3.0, 3.07, 3.2), y: each(5.0, 5.1, 5.3, 5.4) }
  expect Blend(place).of(cell => grid.center(cell).x).is_near(place.x, 0.0001)
  expect Blend(place).of(cell => grid.center(cell).y).is_near(place.y, 0.0001)
}
