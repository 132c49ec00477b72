// What a key or a button does to a piece or to the cut.
import ./cut { Cut }
import ./piece { Piece }

// `across` and `down` are in meters too.
pub type Adjustment = move(across: F64, down: F64) | turn(degrees: Int) | stretch(meters: F64)

pub fn Adjustment.of_cut(self, line: Cut) -> Cut {
  match self {
    :move(across, down) => line.moved(across, down)
    :turn(degrees) => line.turned(degrees)
    :stretch(meters) => line.stretched(meters)
  }
}

pub fn Adjustment.of_piece(self, laid: Piece) -> Piece {
  match self {
    :move(across, down) => laid.moved(across, down)
    :turn(degrees) if laid.kind == :twig => laid.turned(degrees)
    :stretch(meters) if laid.kind == :twig => laid.stretched(meters)
    else => laid
  }
}

test "a pebble can be moved, but not turned or stretched" {
  pebble = Piece { kind: :pebble, x: 900, y: 400 }
  expect Adjustment.move(0.25, -0.5).of_piece(pebble) == Piece { ..pebble, x: 925, y: 350 }
  expect each(Adjustment.turn(10), :stretch(0.25)).of_piece(pebble) == pebble
}
