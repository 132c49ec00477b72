import ./examples
import ./noise
import ./baths
import ./land

pub fn run_to(laid: Plan, year: Int) -> Run {
  var run = Run(laid)
  for _ in 0..year { run.pass_year() }
  run
}

// Every year of a plan, up to and including `year`.
pub fn grow(laid: Plan, year: Int = last_year) -> List<Frozen<Snapshot>> {
  run_to(laid, year).years
}

pub fn coded(site: sites.Site, code: Str) -> Plan {
  plan.from_code(site, code) else panic("{code} is damaged")
}

const dammed = Plan(:first, [Piece { kind: :twig, x: 1200, y: 950 }])

// In every year the water adds up, no pool sinks, and stone is only added, where water ran.
fn expect_rules_kept(years: Years) {
  for year in 1..=last_year {
    (before, now) = (years[year - 1].value, years[year].value)
    expect now.year == year and now.pooled + now.left == year * 520_000

    // All but the odd units of what's called pooled can be seen on the slope.
    seen = now.surface.sum(top => Int(top)) - now.ground.sum(bed => Int(bed))
    expect 0 <= now.pooled - seen < cell_count
    for cell in 0..cell_count {
      stone = now.ground[cell] - (now.lifts.get(cell) else 0) - before.ground[cell]
      expect stone == 0 or (stone > 0 and now.flow[cell] > 0)
      expect now.depth(cell) >= before.depth(cell)
    }
  }
}

test "in every year the water adds up, and stone is only added, where water was seen to run" {
  set_time_limit(120s)
  years = grow(dammed)
  expect years.all(now => now.lifts.is_empty())
  expect_rules_kept(years)
}

// The rims' stories search the years on the strength of this.
test "year 0 has no pool, and no pool ever shrinks" {
  set_time_limit(120s)
  later = Piece { kind: :pebble, x: 1200, y: 470, year: 40 }
  years = grow(Plan(:open, examples.example(:open).pieces + [later]))
  expect years[0].surface == years[0].ground
  for year in 1..=last_year {
    (before, now) = (years[year - 1].value, years[year].value)
    for cell in 0..cell_count { expect now.depth(cell) >= before.depth(cell) }
  }
}

test "the same plan always has the same history" {
  expect grow(dammed, year: 10) == grow(dammed, year: 10)
}

test "a dam across the stream gets most of the water, and a dry ring none" {
  expect grow(dammed, year: 60)[60].units_fed[0] > 260_000
  expect grow(Plan(:flank), year: 3)[3].units_fed == [0]
}

test "a pool that the spring feeds isn't idle, and ground that stays dry is" {
  now = grow(dammed, year: 40)[40]
  expect now.idle_years[grid.cell_in(42, 48)] == 0 and now.idle_years[grid.cell_in(42, 4)] == 40
}

test "a heap of pieces round the spring still runs to the end, and no pool ever sinks" {
  set_time_limit(120s)
  (seed, scatter) = (each(1..=3), each(0.5, 4.0, 16.0))
  pieces = List.filled_by(24, at => {
    place = sites.spring(:open)
      .moved(scatter * (noise.fraction(seed, at) - 0.5), scatter * noise.fraction(at, seed + 50))
    Piece(piece.Kind.all[at % 2], place).turned(noise.roll(at, seed + 99))
  })

  years = grow(Plan(:open, pieces))
  expect years[300].pooled + years[300].left == 156_000_000
  for cell in 0..cell_count {
    expect years[300].value.depth(cell) >= years[150].value.depth(cell)
  }
}

// One number that changes if any cell's stone or water does.
fn fingerprint(now: Snapshot) -> u32 {
  var hash = u32(0)
  for height in now.ground + now.surface { hash = hash *% 31 +% u32.wrap(height) }
  hash
}

table known_end(site: sites.Site) -> (Int, u32) {
  :open   => (22_914_067, 941_957_805)
  :first  => (8_054_828, 2_346_916_566)
  :stair  => (6_156_467, 540_242_121)
  :flank  => (8_060_999, 3_183_910_813)
  :ridge  => (11_432_342, 312_637_168)
  :thrift => (10_022_163, 1_291_836_437)
}

// A link holds only the pieces. So whatever changes these figures also changes the terraces that
// people have already shared, and has to be meant.
test "each example grows the terraces that it always has" {
  set_time_limit(120s)
  site = each(sites.Site.all)
  end = grow(examples.example(site))[last_year].value
  expect (end.pooled, fingerprint(end)) == known_end(site)
}

// No example has such a pool, so those wouldn't notice a change to how water crosses the border.
test "a pool whose lip is on the border grows as it always has" {
  set_time_limit(120s)
  end = grow(coded(:flank, "twig-100-1200-160-400_twig-720-500-150-400"))[last_year].value
  expect (end.pooled, fingerprint(end)) == (4_338_188, 4_218_420_538)
}

test "a pool reaches to every side, but not over dry ground" {
  var now = copy grow(Plan(:open), year: 0)[0].value
  middle = grid.cell_in(40, 40)
  pair = [middle, neighbor(middle, each(0..6))]
  for cell in [pair[0], pair[1], middle + 3] { now.ground[cell] -= 1 }
  is_in_pool = now.pools_over([middle])
  expect is_in_pool.count(is_in => is_in) == 2 and pair.all(cell => is_in_pool[cell])
  expect not now.pools_over([middle + 9]).has(true)
}

test "a week feeds a pool once, and only if its water came into that very pool" {
  arrivals: List<List<(Cell, land.Units)>> = [
    [(0, 900), (1, 700), (1, 40)],
    [(0, 900)],
    [],
    [(2, 5), (0, 3)],
    [(3, 900)],
  ]
  weeks = arrivals.map(week => week.map(((cell, units)) => land.Trickle { cell, units }))
  expect count_fed(weeks, [false, true, true, false]) == 705
}

test "a stream's bed isn't idle, and dry ground stays idle to the end" {
  set_time_limit(120s)
  years = grow(dammed)
  source = grid.cell_at(sites.spring(:first))
  expect years[1].value.depth(source) == 0 and years[1].idle_years[source] == 0
  expect years[last_year].idle_years[grid.cell_in(2, 2)] == 255
}

// All the water runs down a funnel to the ring, where it stays in a shaft that's one cell wide. On
// the way, the pits of the rough ground keep some.
test "a bath's share is the part of the spring's water that can be measured in it" {
  (seed, roughness) = (each(1..=4), each(0, 9000, 40_000))
  ring = grid.cell_at(sites.rings(:first)[0].point)
  var ground: Field = List.filled_by(cell_count, cell => {
    rise = (grid.center(cell).distance_to(grid.center(ring)) * 20_000.0).to_int_clamped(0, 999_999)
    i32(rise + noise.roll(cell, seed) * roughness / 1024)
  })

  ground[ring] = -9_000_000
  var run = Run { ..Run(Plan(:first)), slopes: [Frozen.of(Slope(ground, grid.cell_in(8, 48)))] }
  for year in 1..=12 {
    run.pass_year()
    since = max(year - 10, 0)
    caught = Int(run.years[year].value.depth(ring) - run.years[since].value.depth(ring))
    share = (caught * 100).ceil_div((year - since) * 520_000)
    expect baths.measure(:first, run.years)[0].percent_fed == share
  }
}

fn depth_at_a(site: sites.Site, now: Snapshot) -> Int {
  now.depth_cm(grid.cell_at(sites.rings(site)[0].point))
}

test "a twig in year 50 mends a pool that spilled the wrong way, and water meets it in year 51" {
  set_time_limit(120s)
  code = "twig-775-675-10-400_twig-1500-1210-0-300"
  (plain, mended) =
    (grow(coded(:flank, code)), grow(coded(:flank, "{code}_twig-550-475-135-400-50")))
  expect plain[49..=51].map(now => now.pooled) == [520_070, 533_204, 542_324]
  expect mended[49..=51].map(now => now.pooled) == [520_070, 533_204, 543_462]
  expect mended[..50] == plain[..50] and mended[50].left == plain[50].left
  expect depth_at_a(:flank, plain[300].value) == 16 and depth_at_a(:flank, mended[300].value) == 77
  expect mended[300].pooled == 15_026_704
}

test "a pebble that lies wholly in water changes nothing" {
  set_time_limit(120s)
  years = grow(coded(:first, "twig-1200-950-0-300_pebble-1200-800-0-300-100"))
  expect years == grow(dammed)
  expect depth_at_a(:first, years[300].value) == 170 and years[300].pooled == 8_054_828
}

test "pieces of one year don't stack, and those of different years do" {
  set_time_limit(120s)
  twig = "twig-1200-950-0-300"
  expect grow(coded(:first, "{twig}-100"))[300].pooled == 1_119_044
  expect grow(coded(:first, "{twig}-100_{twig}-100"))[300].pooled == 1_119_044
  stacked = grow(coded(:first, "{twig}-100_{twig}-101"))[300].value
  expect stacked.pooled == 1_208_577 and depth_at_a(:first, stacked) == 8
}

// The open slope's 24 pieces, crowded into the stream in years 0 to 7, so that some land on
// others and some in their pools.
pub fn crowd(seed: Int) -> Plan {
  pieces = List.filled_by(24, at => {
    place = sites.spring(:open)
      .moved(4.0 * noise.fraction(seed, at) - 2.0, 7.0 * noise.fraction(at, seed + 50))
    laid = Piece(piece.Kind.all[at % 2], place).turned(noise.roll(at, seed + 99) % 60 - 30)
    Piece { ..laid, year: noise.roll(seed + 7, at) % 8 }
  })

  Plan(:open, pieces)
}

test "a year's pieces change no earlier year and no water, and raise just the ground that's dry" {
  set_time_limit(120s)
  (laid, year) = (crowd(each(1..=4)), each(1, 4, 7))
  years = grow(laid, year: year)
  without = grow(Plan(:open, laid.pieces.filter(other => other.year < year)), year: year)
  expect years[..year] == without[..year]

  (now, bare) = (years[year].value, without[year].value)
  expect (now.entered, now.pooled, now.left) == (bare.entered, bare.pooled, bare.left)
  for cell in 0..cell_count {
    var tallest: i32 = 0
    for other in laid.pieces {
      if other.year == year and bare.depth(cell) == 0 { tallest = max(tallest, other.lift(cell)) }
    }

    expect now.depth(cell) == bare.depth(cell) and now.ground[cell] == bare.ground[cell] + tallest
  }
}

test "with 24 pieces over the centuries, the water adds up and stone grows only where it ran" {
  set_time_limit(120s)
  spread = crowd(each(5..=6)).pieces.map(laid => Piece { ..laid, year: min(laid.year * 43, 299) })
  expect_rules_kept(grow(Plan(:open, spread)))
}

test "a piece isn't counted as having water over it until some has run there" {
  pebble = Piece { kind: :pebble, x: 1200, y: 400, year: 5 }
  years = grow(Plan(:first, [pebble]), year: 6)
  top = grid.cell_at(pebble.middle())
  expect years[5].flow[top] > 8 and years[6].flow[top] == 0
}
