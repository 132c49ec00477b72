import ./examples { example }
import ./history { coded, run_to }
import ./noise
import ./piece
import ./plan { Plan }
import ./sites { Site }

// Each share's units, and then those of the other pools.
fn figures(run: Run, year: Int) -> List<Int> {
  found = of_year(run, year)
  found.shares.map(share => share.units) + [found.elsewhere]
}

test "a ring's pool is among the others until its gauge shows 1 cm" {
  run = run_to(example(:first), 3)
  expect run.years[2].value.depth(grid.cell_at(sites.rings(:first)[0].point)) > 0
  expect [0, 2, 3].map(year => figures(run, year)) == [[0, 0], [0, 18_256], [23_855, 0]]
}

test "a ring has all its pool's water, even if that's too shallow for a bath" {
  set_time_limit(120s)
  run = run_to(example(:ridge), 300)
  expect figures(run, 100) == [828_435, 26_172, 386_468]
  expect figures(run, 300) == [5_656_031, 2_683_817, 3_092_494]
}

test "a pool that comes to cover a ring is no longer among the others" {
  set_time_limit(120s)
  code = "twig-775-675-10-400_twig-1500-1210-0-300_twig-550-475-135-400-50"
  run = run_to(coded(:flank, code), 300)
  expect [120, 121, 300].map(year => figures(run, year))
    == [[0, 2_334_890], [17_158, 2_343_604], [1_300_834, 13_725_870]]
}

// A year with these depths along one row. Each cell there has one odd unit too, even a dry one.
fn split_row(depths: [i32], rings: [Int]) -> Ledger {
  var now = copy Run(Plan(:open)).years[0].value, water = grid.zeros()
  start = grid.cell_in(40, 40)
  for at, depth in depths {
    now.ground[start + at] -= depth
    water[start + at] = depth + 1
  }

  split(now, water, rings.map(at => start + at))
}

test "a pool that covers several rings is counted once, in the place of the first" {
  found = split_row([100, 5, 300, 0, 200, 0, 40], [2, 4, 0])
  expect found.shares == [Share { rings: [0, 2], units: 408 }, Share { rings: [1], units: 201 }]
  expect found.elsewhere == 43
}

test "a ring under less than 1 cm has nothing, even in another ring's pool" {
  expect split_row([99, 100], [0, 1]).shares
    == [Share { rings: [0], units: 0 }, Share { rings: [1], units: 201 }]
  expect split_row([99, 100], [1, 0]).shares
    == [Share { rings: [0], units: 201 }, Share { rings: [1], units: 0 }]
}

test "a share names its rings in plain words" {
  groups: List<List<Int>> = [[1], [0, 1], [2, 3, 4]]
  expect groups.map(rings => Share { rings, units: 0 }.letters(sites.rings(:thrift)))
    == ["B", "A and B", "C, D and E"]
}

// A plain model. Each wet cell takes the lowest number of any that it touches, until none changes.
fn pool_numbers(now: Snapshot) -> List<Int> {
  var numbers = List.filled_by(cell_count, cell => cell), wet = List<Cell>()
  for cell in 0..cell_count {
    if now.surface[cell] > now.ground[cell] { wet.push(cell) }
  }

  loop {
    before = copy numbers
    for cell in wet {
      for side in 0..6 {
        next = grid.neighbor(cell, side)
        if now.surface[next] > now.ground[next] {
          numbers[cell] = min(numbers[cell], numbers[next])
        }
      }
    }

    if numbers == before { return numbers }
  }
}

fn expect_as_modeled(run: Run, year: Int) {
  (now, water, found) = (run.years[year].value, run.water_in(year), of_year(run, year))
  numbers = pool_numbers(now)
  var units = Map<Int, Int>(), rings = Map<Int, List<Int>>()
  for cell, number in numbers { units.get_or_insert(number, 0) += water[cell] }
  for at, ring in sites.rings(run.plan.site) {
    cell = grid.cell_at(ring.point)
    is_dry = now.surface[cell] - now.ground[cell] < 100
    rings.get_or_insert(if is_dry { -1 - at } else { numbers[cell] }, []).push(at)
  }

  expect found.shares
    == rings.map((number, under) => Share { rings: under, units: units.get(number) else 0 })
  expect found.elsewhere == now.pooled - found.shares.sum(share => share.units)
}

test "each example's shares are those of a plain model" {
  set_time_limit(120s)
  run = run_to(example(each(Site.all)), 300)
  for year in [0, 1, 2, 6, 7, 41, 42, 126, 127, 300] { expect_as_modeled(run, year) }
}

test "so are those of twigs that are laid near the rings in any years" {
  set_time_limit(120s)
  seed = each(1..=4)
  pieces = List.filled_by(3, at => {
    ring = sites.rings(:thrift)[noise.roll(seed, at) % 5].point
    laid = piece.Piece(:twig, ring.moved(noise.fraction(at, seed) - 0.5, 0.9))
    piece.Piece { ..laid, length: 400, year: at * 20 }
  })

  run = run_to(Plan(:thrift, pieces), 120)
  for year in 0..=120 by 10 { expect_as_modeled(run, year) }
}
