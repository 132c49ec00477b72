import ./cut
import ./examples
import ./plan { Plan }
import ./point { Point }

fn chronicle_of(site: Site, years: Years) -> List<Text> {
  var kept = Chronicle()
  for year in 1..years.size { kept.note_year(site, years[..=year]) }
  kept.entries.map(entry => "{entry.year}: {entry.text}")
}

test "each turning point is noted once, in the year that it came" {
  readings: List<(i32, Int)> = [(100, 52), (2000, 52), (5000, 0), (5000, 0), (5000, 0)]
  expect chronicle_of(:first, baths.staged(readings)) == [
    "1: A pool covers A.",
    "2: A pool is 20 cm deep.",
    "3: A is deep enough for a bath.",
    "4: Half of A's water has been stolen farther up.",
  ]
}

test "a cliff is a waterfall only if water runs over it" {
  var now = copy baths.staged([])[0].value
  cliff = grid.cell_in(40, 5)
  now.ground[cliff] += 6000
  now.surface[cliff] += 6000
  expect landmarks(now).is_empty()
  now.flow[cliff] = 1
  expect landmarks(now) == ["A waterfall is half a meter high."]
}

test "two spots behind one long twig come to share a pool" {
  told = chronicle_of(:thrift, history.grow(examples.example(:thrift), year: 80)).join(" ")
  expect told.contains("A and B share one pool.") and not told.contains("A and C")
}

test "a pool or a waterfall isn't called a meter until it is one" {
  readings: List<(i32, Int)> = [(9999, 52), (10_000, 52)]
  expect chronicle_of(:first, baths.staged(readings)).last() == "2: A pool is a meter deep."

  var now = copy baths.staged([])[0].value
  cliff = grid.cell_in(40, 5)
  now.flow[cliff] = 1
  now.surface[cliff] = now.surface[slope.steepest(now.surface, cliff)] + 9999
  now.ground[cliff] = now.surface[cliff]
  expect landmarks(now) == ["A waterfall is half a meter high."]
  now.surface[cliff] += 1
  now.ground[cliff] += 1
  expect landmarks(now).last() == "A waterfall is a meter high."
}

test "the loss of a trickle isn't news" {
  weeks = each(9, 10)
  readings: List<(i32, Int)> = [(100, weeks), (100, 0), (100, 0)]
  told = chronicle_of(:first, baths.staged(readings)).join(" ")
  expect told.contains("stolen") == (weeks == 10)
}

// A film is the most water that a gauge still shows as 0 cm.
table Water | units: i32 {
  dry       | 0
  film      | 99
  shallow   | 100
  bath      | 7000
}

// One ring in one year. A thin channel may join it to the middle of the slope.
data Reading { water: Water, is_joined: Bool, is_fed: Bool }
type Readings = List<[Reading; 5]> where it.size <= 5

const rings = sites.marks(:thrift)
const blank = history.grow(Plan(:thrift), year: 0)[0].value

fn staged_rings(readings: Readings) -> List<Frozen<Snapshot>> {
  var years: List<Frozen<Snapshot>> = [Frozen.of(blank)]
  for row in readings {
    units_fed = row.map(reading => if reading.is_fed { 520_000 } else { 0 })
    var now = Snapshot { ..blank, year: years.size, units_fed }
    for at, ring in rings {
      if row[at].is_joined {
        channel = cut.between(ring.point, Point { x: 12.0, y: 8.5 })
        for cell in channel.cells() { now.ground[cell] = now.surface[cell] - 1 }
      }

      cell = grid.cell_at(ring.point)
      now.ground[cell] = now.surface[cell] - row[at].water.units
    }

    years.push(Frozen.of(now))
  }

  years
}

// The "A" that begins "A pool" or "A waterfall" isn't a ring.
fn speaks_of(text: Str, letter: Str) -> Bool {
  words = text.replace("A pool", "").replace("A waterfall", "").split(' ').list()
  words.any(word => word == letter or word == "{letter}." or word == "{letter}'s")
}

test "the first news of a ring is that a pool covers it, in the year that its gauge shows 1 cm" (
  readings: Readings,
) {
  told = chronicle_of(:thrift, staged_rings(readings))
  for at, ring in rings {
    covered = readings.find_where(row => row[at].water.units >= 100)
    expect told.first_where(text => speaks_of(text, ring.letter))
      == covered.map(index => "{index + 1}: A pool covers {ring.letter}.")
  }
}

test "rings are said to share a pool as soon as it covers both, and no sooner" (
  readings: Readings,
) {
  var expected = List<Text>()
  for index, row in readings {
    sharing = [0, 1, 2, 3, 4].filter(at => row[at].is_joined and row[at].water.units >= 100)
    for later in 1..sharing.size {
      news = "{rings[sharing[0]].letter} and {rings[sharing[later]].letter} share one pool."
      if not expected.any(text => text.ends_with(news)) { expected.push("{index + 1}: {news}") }
    }
  }

  told = chronicle_of(:thrift, staged_rings(readings))
  expect told.filter(text => text.contains("share")) == expected
}
