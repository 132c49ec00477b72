// Splits a year's standing water between the rings' pools and the others.
import ./grid { Cell, Field, cell_count }
import ./history { Run, Snapshot }
import ./sites { Mark }

// The water in one pool, and the positions of the rings that it covers. A ring that no pool covers
// has a share of its own, with no units.
pub data Share { rings: List<Int>, units: Int }

// `elsewhere` is the water in the pools that cover no ring.
pub data Ledger { shares: List<Share>, elsewhere: Int }

pub fn of_year(run: Run, year: Int) -> Ledger {
  require 0 <= year < run.years.size

  rings = sites.marks(run.plan.site).map(mark => grid.cell_at(mark.point))
  split(run.years[year].value, run.water_in(year), rings)
}

fn split(now: Snapshot, water: Field, rings: [Cell]) -> Ledger {
  var shares = List<Share>(), uncounted: Field = water
  for ring, cell in rings {
    if shares.any(share => share.rings.has(ring)) { continue }
    if not is_covered(now, cell) {
      shares.push(Share { rings: [ring], units: 0 })
      continue
    }

    is_in_pool = now.pools_over([cell])
    var covered = List<Int>()
    for other, place in rings {
      if is_in_pool[place] and is_covered(now, place) { covered.push(other) }
    }

    shares.push(Share { rings: covered, units: drain(edit uncounted, is_in_pool) })
  }

  Ledger { shares, elsewhere: uncounted.sum(units => Int(units)) }
}

fn is_covered(now: Snapshot, ring: Cell) -> Bool { now.depth_cm(ring) > 0 }

// Takes all the water from a pool's cells.
fn drain(edit water: Field, is_in_pool: [Bool]) -> Int {
  var units = 0
  for cell in 0..cell_count {
    if is_in_pool[cell] { units += replace(edit water[cell], 0) }
  }

  units
}

// The letters of its rings, such as "A" or "C, D and E".
pub fn Share.letters(self, marks: [Mark]) -> Text {
  named = @rings.map(ring => marks[ring].letter)
  last = named.size - 1
  if last == 0 { named[0] } else { "{named[..last].join(", ")} and {named[last]}" }
}
