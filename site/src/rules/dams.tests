import ./cut
import ./examples { example }
import ./point { Point }
import ./rims
import ./stagings { Place, line, rims_among, staged }

test "a rim is found from either end of a cut" {
  expect rims.along(line.reversed(), [], staged()).map(rim => (rim.step, rim.cell))
    == [(2, line[4])]
}

test "a long cut tells of its four deepest pools, in order" {
  set_time_limit(120s)
  laid = example(:open)
  whole = cut.between(Point { x: 11.5, y: 0.0 }, Point { x: 11.5, y: 20.0 })
  found = rims.along(whole.cells(), laid.pieces, history.grow(laid))
  expect found.size == 4 and found.count(rim => rim.depth_cm > 100) == 3
  expect found == found.sorted_by(rim => rim.step)
}

test "a puddle has no rim" {
  var now = copy staged()[50].value
  depth: i32 = each(499, 500)
  for step in 2..=3 { now.ground[line[step]] = now.surface[line[step]] - depth }
  expect rims.along(line, [], [Frozen.of(now)]).size == (if depth == 500 { 1 } else { 0 })
}

type Puddle = Int where 0 <= it < 5

// Each place's height above a pool, and the water on it.
type Top = List<(u8, Puddle)> where it.size <= 80

// A pool that's 50 cm deep at a height of 100, the dry place at step 1, and the ground beyond that.
fn pool_and(top: Top) -> List<Place> {
  shore: List<Place> = [Place { top: 100, water: 50 }, Place { top: 100 }]
  shore + top.map(((above, water)) => Place { top: 100 + Int(above), water })
}

test "a dam of any width and shape has one rim, at the first dry place beyond the water" (
  top: Top,
) {
  expect rims_among(pool_and(top) + [Place { top: 99, stone: each(0, 1) }]) == [(1, 50)]
}

test "a dam may be as wide as the slope" {
  expect rims_among(pool_and(List.filled(80, (u8(0), 0))) + [Place { top: 99 }]) == [(1, 50)]
}

test "a wide dam of pieces counts before it has any stone" {
  across = Piece(:twig, grid.center(grid.cell_in(40, 5)))
  places = [Place { top: 100, water: 50 }]
    + List.filled(5, Place { top: 100, stone: 0 })
    + [Place { top: 99 }]
  expect rims_among(places, pieces: [across]) == [(1, 50)] and rims_among(places).is_empty()
}

test "a bank has no rim, if it leads to the cut's end, bare hillside or another pool" (top: Top) {
  bank = pool_and(top) + [Place { top: 110 }, Place { top: 120 }]
  fall = Place { top: 99 }
  expect rims_among(bank).is_empty()
  expect rims_among(bank + [Place { top: 120, stone: 0 }, fall]).is_empty()
  expect rims_among(bank + [Place { top: 120, water: 5 }, Place { top: 120 }, fall])
    == [(bank.size - 1, 5), (bank.size + 1, 5)]
}

test "a rim with a fall within three cells of it counts, whatever lies between" {
  between = each(Place { top: 100, stone: 0 }, Place { top: 100, water: 9 })
  expect rims_among(pool_and([]) + [between, Place { top: 100 }, Place { top: 99 }]).has((1, 50))
}
