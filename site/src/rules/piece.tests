const start = Point { x: 10.0, y: 10.0 }

test "a twig that's drawn too long or too short keeps its start and its direction" {
  long = twig_between(start, start.moved(-9.0, 0.0))
  expect long == Piece { kind: :twig, x: 800, y: 1000, angle: 0, length: 400 }
  short = twig_between(start, start.moved(0.0, 0.1))
  expect short == Piece { kind: :twig, x: 1000, y: 1050, angle: 90, length: 100 }
  expect twig_between(start, start).middle() == start
}

test "a piece can't be moved off the slope" {
  expect Piece(:pebble, start).moved(99.0, -99.0).middle() == Point { x: 23.5, y: 0.5 }
}

test "a twig has no gaps, at any angle" (angle: Angle, length: Length) {
  twig = Piece { ..Piece(:twig, start), angle, length }
  expect twig.spine().all(point => twig.lift(grid.cell_at(point)) == 1400)
}

test "a twig is cupped toward the spring" {
  twig = Piece(:twig, start).turned(each(-20, 0, 20))
  expect twig.along(0.0).y + twig.along(1.0).y < 19.5
}

test "a twig that's moved keeps its slant, its length and its year" {
  twig = Piece { kind: :twig, x: 1000, y: 1000, angle: 35, length: 170, year: each(0, 80) }
  expect twig.moved(0.5, -1.25) == Piece { ..twig, x: 1050, y: 875 }
}

test "a pebble is a dome that's 32 cm high and a meter wide" {
  middle = grid.cell_in(40, 40)
  pebble = Piece(:pebble, grid.center(middle))
  expect [0, 1, 2, 3].map(step => pebble.lift(middle + step)) == [3200, 2771, 0, 0]
}
