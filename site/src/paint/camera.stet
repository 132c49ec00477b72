// The slope is seen in perspective, from high above its foot.
import ../rules/grid { Field }
import ../rules/point { Point }
import ./blend { height_at }

// The picture's size in its own units, however many pixels it's shown in.
pub const width = 1000.0
pub const height = 720.0

// These are in meters. Heights are stretched a little, so that low rims can be seen.
const distance = 62.0
const altitude = 38.6
pub const stretch = 1.35

const focal_length = 2510.0
const horizon = -868.0

// A place in the picture.
pub data Spot { x: F64, y: F64 }

pub fn Spot.moved(self, across: F64, down: F64) -> Spot { Spot { x: @x + across, y: @y + down } }

// How many of the picture's units there are to a meter, at `y` meters down the slope.
pub fn scale(y: F64) -> F64 { focal_length / (distance + grid.length - y) }

pub fn project(place: Point, meters_up: F64) -> Spot {
  zoom = scale(place.y)
  Spot { x: width / 2.0 + (place.x - grid.width / 2.0) * zoom, y: line_of(meters_up, zoom) }
}

// How far down the picture something of this height is, where the scale is `zoom`.
pub fn line_of(meters_up: F64, zoom: F64) -> F64 {
  horizon + (altitude - meters_up * stretch) * zoom
}

pub fn on_surface(surface: Field, place: Point) -> Spot {
  project(place, height_at(surface, place))
}

// The point of the slope that's seen at `spot`. Beyond the slope's outline, it's off the slope.
pub fn pick(surface: Field, spot: Spot) -> Point {
  var y = grid.length + 0.5
  loop {
    place = Point { x: grid.width / 2.0 + (spot.x - width / 2.0) / scale(y), y }
    if y < -0.5 or on_surface(surface, place).y <= spot.y { return place }
    y -= 0.01
  }
}
