import ./examples { example }
import ./plan { Plan }

test "each site is won by its example, and not by waiting" {
  set_time_limit(120s)
  site = each(Site.all.filter(other => other != :open))
  years = history.grow(example(site))
  expect is_won(site, years) and not is_won(site, years[..300])
  expect not is_won(site, history.grow(Plan(site)))
}

// A history of the first site, in which its ring has these depths and is fed for this many weeks.
pub fn staged(readings: [(i32, Int)]) -> List<Frozen<history.Snapshot>> {
  var years = history.grow(Plan(:first), year: 0)
  for (depth, weeks) in readings {
    var next = history.Snapshot { ..years[0].value, year: years.size, units_fed: [weeks * 10_000] }
    next.ground[grid.cell_at(sites.rings(:first)[0].point)] -= depth
    years.push(Frozen.of(next))
  }

  years
}

test "a bath has to be its full depth" {
  shallow = measure(:first, staged([(4999, 0)]))[0]
  expect shallow.depth_cm == 49 and not shallow.is_deep_enough
  expect measure(:first, staged([(5000, 0)]))[0].is_deep_enough
}

test "a bath's share of the water covers just the last ten years" {
  years = staged(List.filled(5, (i32(1), 52)) + List.filled(8, (i32(1), 13)))
  expect measure(:first, years[..=0])[0].percent_fed == 0
  expect measure(:first, years[..=5])[0].percent_fed == 100
  expect measure(:first, years)[0].percent_fed == 40
}

test "one dry ring loses a challenge, and the open slope can't be won" {
  var years = history.grow(Plan(:stair), year: 0)
  var end = copy years[0].value
  for ring in sites.rings(:stair) {
    expect not is_won(:stair, List.filled(301, Frozen.of(end)))
    end.ground[grid.cell_at(ring.point)] -= 5000
  }

  years = List.filled(301, Frozen.of(end))
  expect is_won(:stair, years) and not is_won(:open, years)
}

test "a bath's share leaves out the water that the pools above it kept" {
  // The water came to E in all but one of the first year's weeks, but some weeks brought little.
  expect measure(:thrift, history.grow(example(:thrift), year: 1))[4].percent_fed == 96
}
