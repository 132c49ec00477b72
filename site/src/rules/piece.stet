// A twig or a pebble, and the bump that it makes in the ground.
import ./grid { Cell }
import ./history { last_year }
import ./point { Point }

pub type Kind = twig | pebble

pub const shortest_twig = 100
pub const longest_twig = 400
const usual_twig = 300

// These are in centimeters, and keep a piece's middle on the slope.
pub type Across = Int where 50 <= it <= 2350
pub type Down = Int where 50 <= it <= 2000
pub type Length = Int where shortest_twig <= it <= longest_twig

// In degrees. A twig at 0 lies across the slope, and one at 45 leads down to the right.
pub type Angle = Int where 0 <= it < 180

// A piece from the last year would never meet any water.
pub type LayingYear = Int where 0 <= it < last_year

// These are in meters. A twig is wide enough that no water slips between its cells.
pub const pebble_radius = 0.5
const twig_radius = 0.175
const pebble_height = 0.32
const twig_height = 0.14

// A pebble makes no use of its angle or its length.
pub data Piece {
  kind: Kind,
  x: Across,
  y: Down,
  angle: Angle = 0,
  length: Length = usual_twig,
  year: LayingYear = 0,
}

fn centimeters(meters: F64, least: Int, most: Int) -> Int {
  (meters * 100.0).round().to_int_clamped(least, most)
}

pub fn Piece.new(kind: Kind, middle: Point) -> Piece {
  Piece { kind, x: centimeters(middle.x, 50, 2350), y: centimeters(middle.y, 50, 2000) }
}

// A twig that starts at `from`, and comes as near to ending at `to` as a twig's length allows.
pub fn twig_between(from: Point, to: Point) -> Piece {
  distance = from.distance_to(to)
  length = centimeters(distance, shortest_twig, longest_twig)
  middle = from.toward(to, F64(length) / 200.0 / max(distance, 0.001))
  degrees = (to.y - from.y).atan2(to.x - from.x).to_degrees().round().to_int_clamped(-180, 180)
  Piece { ..Piece(:twig, middle), length }.turned(degrees)
}

pub fn Piece.middle(self) -> Point { Point { x: F64(@x) / 100.0, y: F64(@y) / 100.0 } }

pub fn Piece.moved(self, across: F64, down: F64) -> Piece {
  Piece {
    ..Piece(@kind, @middle().moved(across, down)),
    angle: @angle,
    length: @length,
    year: @year,
  }
}

pub fn Piece.turned(self, degrees: Int) -> Piece {
  Piece { ..self, angle: (@angle + degrees).floor_mod(180) }
}

pub fn Piece.stretched(self, meters: F64) -> Piece {
  length = centimeters(F64(@length) / 100.0 + meters, shortest_twig, longest_twig)
  Piece { ..self, length }
}

// The point that's `share` of the way along a twig. The current bends its ends back uphill.
pub fn Piece.along(self, share: F64) -> Point {
  radians = F64(@angle).to_radians()
  offset = share - 0.5
  reach = F64(@length) / 100.0 * offset
  bend = 0.7 * reach * offset * radians.cos()
  @middle().moved(
    reach * radians.cos() + bend * radians.sin(),
    reach * radians.sin() - bend * radians.cos(),
  )
}

// Points close together along a twig, or the middle of a pebble.
pub fn Piece.spine(self) -> List<Point> {
  if @kind == :pebble { return [@middle()] }
  List.filled_by(41, step => @along(F64(step) / 40.0))
}

pub fn Piece.distance_to(self, point: Point) -> F64 {
  @spine().map(part => part.distance_to(point)).min() else panic("a spine is never empty")
}

// Whether a point is on the piece, give or take half a cell.
pub fn Piece.is_under(self, point: Point) -> Bool {
  radius = if @kind == :twig { twig_radius } else { pebble_radius }
  @distance_to(point) <= radius + grid.cell_spacing / 2.0
}

// How far the piece raises a cell, in units of height.
pub fn Piece.lift(self, cell: Cell) -> i32 {
  point = grid.center(cell)
  if @middle().distance_to(point) > F64(@length) / 200.0 + 0.4 { return 0 }

  distance = @distance_to(point)
  meters = match @kind {
    :twig => if distance < twig_radius { twig_height } else { 0.0 }
    :pebble => pebble_height * max(1.0 - (distance / pebble_radius).powi(2), 0.0).sqrt()
  }

  i32((meters * grid.units_per_meter).round().to_int_clamped(0, 9999))
}

// How far some pieces of one year raise a cell. Those that overlap don't stack.
pub fn joint_lift(pieces: [Piece], cell: Cell) -> i32 {
  pieces.map(laid => laid.lift(cell)).max() else 0
}
