// Decides what a press on the picture takes hold of.
import ../paint/camera { Spot }
import ../paint/figure
import ../rules/grid { Field }
import ../rules/history { Snapshot }
import ../rules/piece { Piece }
import ../rules/plan { Plan }
import ../rules/point { Point }

// A drawing's edge is blurred over a pixel, which on a phone is this many of the picture's units.
const blur = 3.0

// A press that's on no piece takes one that's within this many meters on the ground.
const reach = 0.6

// A piece is given by its position in the plan.
pub type Grip = piece(index: Int) | ground | off_slope

// `place` is the ground that's seen at `spot`, and `now` is the year on show. A drawing is a handle
// only while that year is open to changes, so that a cut can't begin on one that's off the slope.
pub fn of_press(laid: Plan, now: Snapshot, spot: Spot, place: Point, is_open: Bool) -> Grip {
  claim if result is :piece(index) { laid.pieces[index].year == now.year }

  pieces = laid.pieces_in(now.year)
  var found = if is_open { piece_seen(now.surface, pieces, spot) } else { none }
  if found is none {
    if not grid.covers(place) { return :off_slope }
    found = nearest_in_reach(pieces, place)
  }

  held = found else return :ground
  :piece(laid.pieces.find(held) else panic("a year's pieces are in its plan"))
}

// The piece that's seen at a spot, when these are drawn in order.
fn piece_seen(ground: Field, pieces: [Piece], spot: Spot) -> Piece? {
  for margin in [0.0, blur] {
    if pieces.last_where(laid => figure.covers(ground, laid, spot, margin)) is some(seen) {
      return seen
    }
  }

  none
}

fn nearest_in_reach(pieces: [Piece], place: Point) -> Piece? {
  nearest = try pieces.min_by(laid => laid.distance_to(place))
  if nearest.distance_to(place) > reach { none } else { nearest }
}
