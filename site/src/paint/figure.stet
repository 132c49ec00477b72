// The shapes that a twig or a pebble has in the picture, which are both drawn and pointed at.
import ../rules/grid { Field }
import ../rules/piece { Piece }
import ./camera { Spot }

pub type Shape =
  | oval(middle: Spot, wide: F64, high: F64, color: Literal)
  | line(spots: List<Spot>, thickness: F64, color: Literal)

// The first is at the back.
pub fn shapes_of(ground: Field, laid: Piece) -> List<Shape> {
  spots = spots_of(ground, laid)
  match laid.kind {
    :twig => twig(spots)
    :pebble => pebble(spots[0], piece.pebble_radius * camera.scale(laid.middle().y))
  }
}

// A twig is stiff, so it's drawn at the ground's average height round each of its parts.
pub fn spots_of(ground: Field, laid: Piece) -> List<Spot> {
  spine = laid.spine()
  heights = spine.map(part => grid.meters(ground[grid.cell_at(part)]))
  List.filled_by(spine.size, at => {
    nearby = heights[max(at - 6, 0)..min(at + 7, spine.size)]
    camera.project(spine[at], nearby.sum() / F64(nearby.size))
  })
}

fn twig(spots: [Spot]) -> List<Shape> {
  var shapes = List<Shape>()
  for (at, across, down) in [(9, -9.0, -10.0), (22, 8.0, 9.0), (31, 10.0, -10.0)] {
    shapes.push(:line([spots[at], spots[at].moved(across, down)], 3.0, "#4a2e1c"))
  }

  shapes.push(:line(spots, 8.0, "#3a2315"))
  shapes.push(:line(spots.map(spot => spot.moved(-0.5, -1.2)), 3.5, "#9a6a40"))
  shapes
}

fn pebble(top: Spot, radius: F64) -> List<Shape> {
  [
    :oval(top.moved(1.0, radius * 0.5), radius * 1.05, radius * 0.82, "#464b52"),
    :oval(top.moved(-1.0, radius * 0.33), radius * 0.9, radius * 0.64, "#7d848c"),
    :oval(top.moved(-4.0, radius * 0.14), radius * 0.48, radius * 0.3, "#a3aab0"),
  ]
}

// Whether a spot is on a piece's shapes, or no more than `margin` outside them.
pub fn covers(ground: Field, laid: Piece, spot: Spot, margin: F64) -> Bool {
  shapes_of(ground, laid).any(shape => shape.covers(spot, margin))
}

fn Shape.covers(self, spot: Spot, margin: F64) -> Bool {
  match self {
    :oval(middle, wide, high, _) =>
      ((spot.x - middle.x) / (wide + margin)).hypot((spot.y - middle.y) / (high + margin)) <= 1.0
    :line(spots, thickness, _) => distance_to_line(spot, spots) <= thickness / 2.0 + margin
  }
}

fn distance_to_line(spot: Spot, line: [Spot]) -> F64 {
  List.filled_by(line.size - 1, at => distance_to_segment(spot, line[at], line[at + 1])).min()
    else panic("a line has two ends")
}

fn distance_to_segment(spot: Spot, from: Spot, to: Spot) -> F64 {
  (across, down) = (to.x - from.x, to.y - from.y)
  along = (spot.x - from.x) * across + (spot.y - from.y) * down
  share = if along <= 0.0 { 0.0 } else { min(along / (across * across + down * down), 1.0) }
  (from.x + share * across - spot.x).hypot(from.y + share * down - spot.y)
}
