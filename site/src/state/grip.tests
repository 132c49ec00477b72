import ../rules/sites

const ground = sites.bedrock(:first)
const stick = Piece { kind: :twig, x: 1200, y: 950 }
const stone = Piece { kind: :pebble, x: 1200, y: 950 }

test "any piece is seen all along itself, even off the slope, and not beside it" (laid: Piece) {
  spots = figure.spots_of(ground, laid)
  for spot in spots { expect piece_seen(ground, [laid], spot) == laid }
  leftmost = spots.min_by(spot => spot.x) else panic("a spine is never empty")
  expect piece_seen(ground, [laid], leftmost.moved(-25.0, 0.0)) is none
}

test "a twig is seen to the tip of a side shoot, and no farther" {
  fork = figure.spots_of(ground, stick)[31]
  expect piece_seen(ground, [stick], fork.moved(11.0, -11.0)) == stick
  expect piece_seen(ground, [stick], fork.moved(14.0, -14.0)) is none
}

test "where two pieces overlap, the one on top is seen, but its blurred edge hides nothing" {
  middle = figure.spots_of(ground, stone)[0]
  expect piece_seen(ground, [stick, stone], middle) == stone
  expect piece_seen(ground, [stone, stick], middle) == stick

  beside = middle.moved(17.5, 0.0)
  expect piece_seen(ground, [stone], beside) == stone
  expect piece_seen(ground, [stick, stone], beside) == stick
}

const start = history.grow(Plan(:first), year: 0)[0].value

// What a press on this place of the ground takes, when the drawings are all elsewhere.
fn grip_at(pieces: [Piece], place: Point, year: Int = 0) -> Grip {
  of_press(Plan(:open, pieces), Snapshot { ..start, year }, Spot { x: 0.0, y: 0.0 }, place, true)
}

test "the nearest piece is the one that's taken hold of" {
  pieces = [stick, stone.moved(0.0, 0.7)]
  expect [0.2, 0.5, 2.0].map(down => grip_at(pieces, stick.middle().moved(0.0, down)))
    == [:piece(0), :piece(1), :ground]
}

test "a press that's on no piece reaches 60 cm" {
  expect [0.59, 0.61].map(across => grip_at([stone], stone.middle().moved(across, 0.0)))
    == [:piece(0), :ground]
}

test "only a piece of the given year is taken hold of, even if another is nearer" {
  pieces = [stick, Piece { ..stick, y: 990, year: 100 }]
  expect [0, 99, 100, 101].map(year => grip_at(pieces, stick.middle(), year: year))
    == [:piece(0), :ground, :piece(1), :ground]
}

test "a part that sticks out past the slope is held only while its year is open" {
  jutting = Piece { kind: :twig, x: 50, y: 1200, length: 400 }
  (tip, place) = (figure.spots_of(ground, jutting)[0], jutting.along(0.0))
  expect of_press(Plan(:first, [jutting]), start, tip, place, true) == :piece(0)
  expect of_press(Plan(:first, [jutting]), start, tip, place, false) == :off_slope
}
