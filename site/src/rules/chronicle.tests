import ./examples

fn chronicle_of(site: Site, years: Years) -> List<Text> {
  var kept = Chronicle()
  for year in 1..years.size { kept.note_year(site, years[..=year]) }
  kept.entries.map(entry => "{entry.year}: {entry.text}")
}

test "each turning point is noted once, in the year that it came" {
  readings: List<(i32, Int)> = [(100, 52), (2000, 52), (5000, 0), (5000, 0), (5000, 0)]
  expect chronicle_of(:first, baths.staged(readings)) == [
    "1: A pool covers A.",
    "2: A pool is 20 cm deep.",
    "3: A is deep enough for a bath.",
    "4: Half of A's water has been stolen farther up.",
  ]
}

test "a cliff is a waterfall only if water runs over it" {
  var now = copy baths.staged([])[0].value
  cliff = grid.cell_in(40, 5)
  now.ground[cliff] += 6000
  now.surface[cliff] += 6000
  expect landmarks(now).is_empty()
  now.flow[cliff] = 1
  expect landmarks(now) == ["A waterfall is half a meter high."]
}

test "two spots behind one long twig come to share a pool" {
  told = chronicle_of(:thrift, history.grow(examples.example(:thrift), year: 80)).join(" ")
  expect told.contains("A and B share one pool.") and not told.contains("A and C")
}

test "a pool or a waterfall isn't called a meter until it is one" {
  readings: List<(i32, Int)> = [(9999, 52), (10_000, 52)]
  expect chronicle_of(:first, baths.staged(readings)).last() == "2: A pool is a meter deep."

  var now = copy baths.staged([])[0].value
  cliff = grid.cell_in(40, 5)
  now.flow[cliff] = 1
  now.surface[cliff] = now.surface[slope.steepest(now.surface, cliff)] + 9999
  now.ground[cliff] = now.surface[cliff]
  expect landmarks(now) == ["A waterfall is half a meter high."]
  now.surface[cliff] += 1
  now.ground[cliff] += 1
  expect landmarks(now).last() == "A waterfall is a meter high."
}

test "the loss of a trickle isn't news" {
  weeks = each(9, 10)
  readings: List<(i32, Int)> = [(100, weeks), (100, 0), (100, 0)]
  told = chronicle_of(:first, baths.staged(readings)).join(" ")
  expect told.contains("stolen") == (weeks == 10)
}
