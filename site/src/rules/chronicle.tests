import random
import ./cut
import ./examples
import ./point { Point }
import ./sites { Site }

fn chronicle_of(site: Site, years: Years, pieces: [Piece] = []) -> List<Text> {
  var kept = Chronicle()
  for year in 1..years.size { kept.note_year(Plan(site, pieces), years[..=year]) }
  kept.turning_points.map(turning => "{turning.year}: {turning.text}")
}

test "each turning point is noted once, in the year that it came" {
  readings: List<(i32, Int)> = [(100, 52), (2000, 52), (5000, 0), (5000, 0), (5000, 0)]
  expect chronicle_of(:first, baths.staged(readings)) == [
    "1: A pool covers A.",
    "2: A pool is 20 cm deep.",
    "3: A is deep enough for a bath.",
    "4: Half of A's water has been stolen farther up.",
  ]
}

test "a cliff is a waterfall only if water runs over it" {
  var now = copy baths.staged([])[0].value
  cliff = grid.cell_in(40, 5)
  now.ground[cliff] += 6000
  now.surface[cliff] += 6000
  expect about_slope(now).is_empty()
  now.flow[cliff] = 1
  expect about_slope(now) == ["A waterfall is half a meter high."]
}

test "two rings behind one long twig come to share a pool" {
  told = chronicle_of(:thrift, history.grow(examples.example(:thrift), year: 80)).join(" ")
  expect told.contains("A and B share one pool.") and not told.contains("A and C")
}

test "a pool or a waterfall isn't called a meter until it is one" {
  readings: List<(i32, Int)> = [(9999, 52), (10_000, 52)]
  expect chronicle_of(:first, baths.staged(readings)).last() == "2: A pool is a meter deep."

  var now = copy baths.staged([])[0].value
  cliff = grid.cell_in(40, 5)
  now.flow[cliff] = 1
  now.surface[cliff] = now.surface[slope.steepest(now.surface, cliff)] + 9999
  now.ground[cliff] = now.surface[cliff]
  expect about_slope(now) == ["A waterfall is half a meter high."]
  now.surface[cliff] += 1
  now.ground[cliff] += 1
  expect about_slope(now).last() == "A waterfall is a meter high."
}

test "the loss of a trickle isn't a turning point" {
  weeks = each(9, 10)
  readings: List<(i32, Int)> = [(100, weeks), (100, 0), (100, 0)]
  told = chronicle_of(:first, baths.staged(readings)).join(" ")
  expect told.contains("stolen") == (weeks == 10)
}

type Weeks = Int where 0 <= it <= 52
type Decades = List<Weeks> where it.size <= 6

// The turning points of A's water, when it's fed for so many weeks a year in each decade.
fn expect_thefts_and_returns(decades: [Weeks]) -> List<Text> {
  years = baths.staged(decades.flat_map(weeks => List.filled(10, (i32(100), Int(weeks)))))
  var expected = List<Text>(), best = 0
  for year in 1..years.size {
    share = baths.measure(:first, years[..=year])[0].percent_fed
    best = max(best, share)
    if expected.is_empty() and best >= 20 and share <= best / 2 {
      expected.push("{year}: Half of A's water has been stolen farther up.")
    } else if expected.size == 1 and share >= (best * 9).ceil_div(10) {
      expected.push("{year}: A has its water back.")
    }
  }

  expect chronicle_of(:first, years).filter(text => text.contains(" water ")) == expected
  expected
}

test "a bath has its water back once, at exactly nine tenths of its best" {
  expect expect_thefts_and_returns([52, 0, 52, 0, 52])
    == ["15: Half of A's water has been stolen farther up.", "29: A has its water back."]
  expect expect_thefts_and_returns([52, 0, 46, 46]).size == 1
  expect expect_thefts_and_returns([52, 30, 52]).is_empty()
}

test "a bath has its water back only after a theft, and as soon as it does" (decades: Decades) {
  set_time_limit(120s)
  _ = expect_thefts_and_returns(decades)
}

test "in the stair's example only A gets its water back" {
  set_time_limit(120s)
  years = history.grow(examples.example(:stair))
  expect [163, 164].map(year => baths.measure(:stair, years[..=year])[0].percent_fed) == [81, 87]
  expect chronicle_of(:stair, years) == [
    "1: A pool covers C.",
    "2: A pool covers A.",
    "2: A pool covers B.",
    "4: A pool is 20 cm deep.",
    "33: A waterfall is half a meter high.",
    "55: B is deep enough for a bath.",
    "71: Half of B's water has been stolen farther up.",
    "73: C is deep enough for a bath.",
    "78: Half of C's water has been stolen farther up.",
    "95: A is deep enough for a bath.",
    "95: Half of A's water has been stolen farther up.",
    "164: A has its water back.",
    "224: A pool is a meter deep.",
  ]
}

// A film is the most water that a gauge still shows as 0 cm.
table Water | units: i32 {
  dry       | 0
  film      | 99
  shallow   | 100
  bath      | 7000
}

// One ring in one year. A thin channel may join it to the middle of the slope.
data Reading { water: Water, is_joined: Bool, is_fed: Bool }
type Readings = List<[Reading; 5]> where it.size <= 5

const rings = sites.rings(:thrift)
const blank = history.grow(Plan(:thrift), year: 0)[0].value

fn staged_rings(readings: Readings) -> List<Frozen<Snapshot>> {
  var years: List<Frozen<Snapshot>> = [Frozen.of(blank)]
  for row in readings {
    units_fed = row.map(reading => if reading.is_fed { 520_000 } else { 0 })
    var now = Snapshot { ..blank, year: years.size, units_fed }
    for at, ring in rings {
      if row[at].is_joined {
        channel = cut.between(ring.point, Point { x: 12.0, y: 8.5 })
        for cell in channel.cells() { now.ground[cell] = now.surface[cell] - 1 }
      }

      cell = grid.cell_at(ring.point)
      now.ground[cell] = now.surface[cell] - row[at].water.units
    }

    years.push(Frozen.of(now))
  }

  years
}

// The "A" that begins "A pool" or "A waterfall" isn't a ring.
fn speaks_of(text: Str, letter: Str) -> Bool {
  words = text.replace("A pool", "").replace("A waterfall", "").split(' ').list()
  words.any(word => word == letter or word == "{letter}." or word == "{letter}'s")
}

test "a ring is first told of as covered by a pool, in the year that its gauge shows 1 cm" (
  readings: Readings,
) {
  told = chronicle_of(:thrift, staged_rings(readings))
  for at, ring in rings {
    covered = readings.find_where(row => row[at].water.units >= 100)
    expect told.first_where(text => speaks_of(text, ring.letter))
      == covered.map(index => "{index + 1}: A pool covers {ring.letter}.")
  }
}

test "rings are said to share a pool as soon as it covers both, and no sooner" (
  readings: Readings,
) {
  var expected = List<Text>()
  for index, row in readings {
    sharing = [0, 1, 2, 3, 4].filter(at => row[at].is_joined and row[at].water.units >= 100)
    for later in 1..sharing.size {
      said = "{rings[sharing[0]].letter} and {rings[sharing[later]].letter} share one pool."
      if not expected.any(text => text.ends_with(said)) { expected.push("{index + 1}: {said}") }
    }
  }

  told = chronicle_of(:thrift, staged_rings(readings))
  expect told.filter(text => text.contains("share")) == expected
}

fn told_on_first_bath(code: Str, year: Int) -> List<Text> {
  laid = history.coded(:first, code)
  chronicle_of(:first, history.grow(laid, year: year), pieces: laid.pieces)
}

test "each later piece is told first in its year, in the order laid, however alike they are" {
  (dry, sunk) = ("twig-400-950-0-300-45", "pebble-1200-800-0-300-45")
  (laid, lost) = ("45: A twig is laid.", "45: A pebble falls in a pool, and changes nothing.")
  plain = told_on_first_bath("twig-1200-950-0-300", 45)
  (earlier, bath) = (plain[..plain.size - 1], "45: A is deep enough for a bath.")
  expect plain.last() == bath
  expect told_on_first_bath("{dry}_twig-1200-950-0-300_{sunk}", 45) == earlier + [laid, lost, bath]
  expect told_on_first_bath("{sunk}_twig-1200-950-0-300_{dry}", 45) == earlier + [lost, laid, bath]
  expect told_on_first_bath("{dry}_{dry}", 45).count(text => text == laid) == 2
}

test "a piece is said to change nothing just when, on its own, it leaves the ground as it was" {
  set_time_limit(120s)
  kind = each(piece.Kind.all)
  var seen = Set<Bool>()
  for y in [830, 890, 915, 930, 1000] {
    later = Piece { kind, x: 1200, y, length: 100, year: 20 }
    laid = Plan(:first, examples.example(:first).pieces + [later])
    years = history.grow(laid, year: 20)
    is_same = years[20].ground == history.grow(examples.example(:first), year: 20)[20].ground
    ending = if is_same { "falls in a pool, and changes nothing." } else { "is laid." }
    expect chronicle_of(:first, years, pieces: laid.pieces).has("20: A {kind.name} {ending}")
    seen.add(is_same)
  }

  expect seen.size == 2
}

test "a pebble that lands on a ledge in the stream doesn't make it a waterfall that year" {
  var now = copy baths.staged([])[0].value
  ledge = grid.cell_in(40, 5)
  now.flow[ledge] = 1
  now.ground[ledge] += 2500 + 3200
  now.surface[ledge] += 2500 + 3200
  expect about_slope(now) == ["A waterfall is half a meter high."]
  now.lifts[ledge] = 3200
  expect about_slope(now).is_empty()
}

test "pebbles that are heaped in the stream aren't a waterfall" {
  pebbles = List.filled_by(3, at => Piece { kind: :pebble, x: 1200, y: 400, year: 5 + at })
  years = history.grow(Plan(:open, pebbles), year: 9)
  expect not chronicle_of(:open, years, pieces: pebbles).any(text => text.contains("waterfall"))
}

// Lays, moves or removes one piece, or now and then gives one another year.
fn changed_at_random(laid: Plan, edit rng: random.Rng) -> Plan {
  var pieces = copy laid.pieces
  at = rng.below(pieces.size)
  match rng.below(4) {
    0 => _ = pieces.remove(at)
    1 => pieces[at] = pieces[at].moved(0.25, -0.5)
    2 => pieces[at].year = rng.below(12)
    else => pieces.push(Piece { ..pieces[at].moved(-0.5, 0.25), year: rng.below(12) })
  }

  Plan(laid.site, pieces)
}

test "however a plan is changed, its years and turning points are those of a fresh start" {
  set_time_limit(120s)
  seed = each(1..=3)
  var rng = random.new(seed), kept = Chronicle()
  var run = history.Run(Plan(:open, history.crowd(seed).pieces[..20]))
  for _ in 0..15 {
    for _ in 0..rng.below(6) {
      run.pass_year()
      kept.note_year(run.plan, run.years)
    }

    run = run.replanned(changed_at_random(run.plan, edit rng))
    kept.note_year(run.plan, run.years)
    fresh = history.grow(run.plan, year: run.years.size - 1)
    expect run.years == fresh
    expect kept.turning_points.map(turning => "{turning.year}: {turning.text}")
      == chronicle_of(:open, fresh, pieces: run.plan.pieces)
  }
}

test "a year that's noted again forgets the later years' turning points and best shares" {
  var kept = Chronicle()
  rich = baths.staged([(100, 9), (100, 52), (100, 0), (100, 0), (100, 0), (100, 0)])
  for year in 1..rich.size { kept.note_year(Plan(:first), rich[..=year]) }
  expect kept.turning_points.any(turning => turning.text.contains("stolen"))

  poor = baths.staged([(100, 9), (100, 0), (100, 0)])
  for year in 1..poor.size { kept.note_year(Plan(:first), poor[..=year]) }
  expect kept.turning_points == [TurningPoint { year: 1, text: "A pool covers A." }]
}
