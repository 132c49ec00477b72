import ../rules/sites

const ground = sites.bedrock(:first)
const stick = Piece { kind: :twig, x: 1200, y: 950 }
const stone = Piece { kind: :pebble, x: 1200, y: 950 }

test "any piece is seen all along itself, even off the slope, and not beside it" (laid: Piece) {
  spots = spots_of(ground, laid)
  for spot in spots { expect piece_seen(ground, [laid], spot) == laid }
  leftmost = spots.min_by(spot => spot.x) else panic("a spine is never empty")
  expect piece_seen(ground, [laid], leftmost.moved(-25.0, 0.0)) is none
}

test "a twig is seen to the tip of a side shoot, and no farther" {
  fork = spots_of(ground, stick)[31]
  expect piece_seen(ground, [stick], fork.moved(11.0, -11.0)) == stick
  expect piece_seen(ground, [stick], fork.moved(14.0, -14.0)) is none
}

test "where two pieces overlap, the one on top is seen, but its blurred edge hides nothing" {
  middle = spots_of(ground, stone)[0]
  expect piece_seen(ground, [stick, stone], middle) == stone
  expect piece_seen(ground, [stone, stick], middle) == stick

  beside = middle.moved(17.5, 0.0)
  expect piece_seen(ground, [stone], beside) == stone
  expect piece_seen(ground, [stick, stone], beside) == stick
}
