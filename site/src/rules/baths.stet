// How each ring is doing.
import ./grid
import ./history { Snapshot, Years }
import ./point { Point }
import ./sites { Ring, Site }
import ./slope { weekly_water, weeks_a_year }

pub data Bath {
  key letter: Text,
  point: Point,
  depth_cm: Int,
  is_deep_enough: Bool,
  // How much of the spring's water has reached its pool in the last ten years.
  percent_fed: Int,
}

// How many units of water stand at a ring.
spec fn depth_at(ring: Ring, now: Snapshot) -> Int {
  cell = grid.cell_at(ring.point)
  now.surface[cell] - now.ground[cell]
}

// The rings as they are in the last of `years`.
pub fn measure(site: Site, years: Years) -> List<Bath> {
  require years.size > 0
  claim result.size == sites.rings(site).size
  claim every index, ring in sites.rings(site) {
    depth = depth_at(ring, years[years.size - 1].value)
    result[index].letter == ring.letter
      and identical(result[index].point, ring.point)
      and result[index].depth_cm == depth / grid.units_per_cm
      and result[index].is_deep_enough == (depth >= site.bath_cm * grid.units_per_cm)
  }

  now = years[years.size - 1].value
  var found = List<Bath>()
  for index, ring in sites.rings(site) {
    depth_cm = now.depth_cm(grid.cell_at(ring.point))
    found.push(Bath {
      letter: ring.letter,
      point: ring.point,
      depth_cm,
      is_deep_enough: depth_cm >= site.bath_cm,
      percent_fed: percent_fed(years, index),
    })
  }

  found
}

fn percent_fed(years: Years, ring: Int) -> Int {
  decade = years[max(years.size - 10, 1)..]
  if decade.is_empty() { return 0 }
  fed = decade.sum(year => year.units_fed[ring])
  (fed * 100).ceil_div(decade.size * weeks_a_year * weekly_water)
}

// The largest share of the water that a ring has had in any of `years`.
pub fn best_percent_fed(years: Years, ring: Int) -> Int {
  var best = 0
  for last in 0..years.size { best = max(best, percent_fed(years[..=last], ring)) }
  best
}

// Whether the three centuries are over, and have left a bath at every ring.
pub fn is_won(site: Site, years: Years) -> Bool {
  require years.size > 0
  claim result
    == (site != :open and years.size > history.last_year and every ring in sites.rings(site) {
      depth_at(ring, years[years.size - 1].value) >= site.bath_cm * grid.units_per_cm
    })

  found = measure(site, years)
  years.size > history.last_year and not found.is_empty() and found.all(bath => bath.is_deep_enough)
}
