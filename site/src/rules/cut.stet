// A straight cut through the slope.
import ./grid { Cell }
import ./point { Point }

// These are in meters.
const usual_length = 6.5
const least_length = 1.5

// Both of its ends are on the slope.
pub type Cut { pub readonly from: Point, pub readonly to: Point }

// A cut that runs straight downhill through `place`.
pub fn through(place: Point) -> Cut {
  from =
    on_slope(Point { x: place.x, y: min(place.y - usual_length / 2.0, grid.length - usual_length) })
  Cut { from, to: from.moved(0.0, usual_length) }
}

// Ends that are too close together to show anything give a cut downhill instead.
pub fn between(from: Point, to: Point) -> Cut {
  drawn = Cut { from: on_slope(from), to: on_slope(to) }
  if drawn.length() < least_length { through(from) } else { drawn }
}

fn on_slope(place: Point) -> Point {
  Point { x: place.x.clamp(0.0, grid.width), y: place.y.clamp(0.0, grid.length) }
}

pub fn Cut.length(self) -> F64 { @from.distance_to(@to) }

pub fn Cut.at(self, share: F64) -> Point { @from.toward(@to, share) }

// The cut stays where it is if it would go off the slope.
pub fn Cut.moved(self, across: F64, down: F64) -> Cut {
  shifted = Cut { from: @from.moved(across, down), to: @to.moved(across, down) }
  if grid.covers(shifted.from) and grid.covers(shifted.to) { shifted } else { self }
}

// The cells that it passes through, in order.
pub fn Cut.cells(self) -> List<Cell> {
  var cells = List<Cell>()
  for step in 0..=1000 {
    cell = grid.cell_at(@at(F64(step) / 1000.0))
    if cells.last() != cell { cells.push(cell) }
  }

  cells
}

test "a cut is never short or off the slope, wherever it's drawn" {
  from = Point { x: each(-5.0, 0.2, 12.0, 24.0), y: each(-1.0, 10.0, 20.5) }
  drawn = between(from, from.moved(each(-9.0, 0.0, 0.3), each(0.0, 40.0)))
  expect drawn.cells().size >= 6 and grid.covers(drawn.from) and grid.covers(drawn.to)
}

test "a cut across the slope follows one row, in the direction that it was drawn" {
  drawn = between(Point { x: 3.0, y: 0.0 }, Point { x: 1.5, y: 0.0 })
  expect drawn.cells() == [12, 11, 10, 9, 8, 7, 6]
}

test "a cut stays where it is if either end would go off the slope" {
  drawn = between(Point { x: 2.0, y: 2.0 }, Point { x: 20.0, y: 19.0 })
  expect drawn.moved(0.0, each(-3.0, 3.0)) == drawn
  expect drawn.moved(1.0, -1.0) == between(Point { x: 3.0, y: 1.0 }, Point { x: 21.0, y: 18.0 })
}
