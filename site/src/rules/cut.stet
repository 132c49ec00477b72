// A straight cut through the slope.
import ./grid { Cell }
import ./point { Point }

// These are in meters.
const usual_length = 6.5
const least_length = 1.5

// Both of its ends are on the slope.
pub type Cut { pub readonly from: Point, pub readonly to: Point }

// A cut that runs straight downhill through `place`.
pub fn through(place: Point) -> Cut {
  from =
    on_slope(Point { x: place.x, y: min(place.y - usual_length / 2.0, grid.length - usual_length) })
  Cut { from, to: from.moved(0.0, usual_length) }
}

// Ends that are too close together to show anything give a cut downhill instead.
pub fn between(from: Point, to: Point) -> Cut {
  drawn = Cut { from: on_slope(from), to: on_slope(to) }
  if drawn.length() < least_length { through(from) } else { drawn }
}

fn on_slope(place: Point) -> Point {
  Point { x: place.x.clamp(0.0, grid.width), y: place.y.clamp(0.0, grid.length) }
}

pub fn Cut.length(self) -> F64 { @from.distance_to(@to) }

pub fn Cut.at(self, share: F64) -> Point { @from.toward(@to, share) }

pub fn Cut.moved(self, across: F64, down: F64) -> Cut {
  @shifted_to(@from.moved(across, down), @to.moved(across, down))
}

// Turns it clockwise about its middle.
pub fn Cut.turned(self, degrees: Int) -> Cut {
  @reshaped(@heading() + F64(degrees).to_radians(), @length())
}

pub fn Cut.stretched(self, meters: F64) -> Cut {
  @reshaped(@heading(), max(@length() + meters, least_length))
}

fn Cut.heading(self) -> F64 { (@to.y - @from.y).atan2(@to.x - @from.x) }

fn Cut.reshaped(self, radians: F64, meters: F64) -> Cut {
  (across, down) = (meters / 2.0 * radians.cos(), meters / 2.0 * radians.sin())
  @shifted_to(@at(0.5).moved(-across, -down), @at(0.5).moved(across, down))
}

// The cut stays where it is if it would go off the slope.
fn Cut.shifted_to(self, from: Point, to: Point) -> Cut {
  if grid.covers(from) and grid.covers(to) { Cut { from, to } } else { self }
}

// The cells that it passes through, in order.
pub fn Cut.cells(self) -> List<Cell> {
  var cells = List<Cell>()
  for step in 0..=1000 {
    cell = grid.cell_at(@at(F64(step) / 1000.0))
    if cells.last() != cell { cells.push(cell) }
  }

  cells
}

test "a cut is never short or off the slope, wherever it's drawn" {
  from = Point { x: each(-5.0, 0.2, 12.0, 24.0), y: each(-1.0, 10.0, 20.5) }
  drawn = between(from, from.moved(each(-9.0, 0.0, 0.3), each(0.0, 40.0)))
  expect drawn.cells().size >= 6 and grid.covers(drawn.from) and grid.covers(drawn.to)
}

test "a cut across the slope follows one row, in the direction that it was drawn" {
  drawn = between(Point { x: 3.0, y: 0.0 }, Point { x: 1.5, y: 0.0 })
  expect drawn.cells() == [12, 11, 10, 9, 8, 7, 6]
}

test "a cut stays where it is if either end would go off the slope" {
  drawn = between(Point { x: 2.0, y: 2.0 }, Point { x: 20.0, y: 19.0 })
  expect drawn.moved(0.0, each(-3.0, 3.0)) == drawn
  expect drawn.moved(1.0, -1.0) == between(Point { x: 3.0, y: 1.0 }, Point { x: 21.0, y: 18.0 })
}

test "a cut can't be turned or stretched off the slope, or shrunk to nothing" {
  drawn = between(Point { x: 0.5, y: 0.0 }, Point { x: 0.5, y: 6.0 })
  expect drawn.turned(each(-30, 30)) == drawn and drawn.stretched(0.25) == drawn
  expect drawn.stretched(-9.0).length().is_near(1.5, 0.001)
}
