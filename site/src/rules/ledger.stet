// Splits a year's standing water between the rings' pools and the others.
import ./grid { Cell, Field, cell_count }
import ./history { Run, Snapshot }
import ./land
import ./sites { Ring, Site }

// The water in one pool, and the positions of the rings that it covers. A ring that no pool covers
// has a share of its own, with no units.
pub data Share { rings: List<Int>, units: Int }

// `elsewhere` is the water in the pools that cover no ring.
pub data Ledger { shares: List<Share>, elsewhere: Int }

pub fn of_year(run: Run, year: Int) -> Ledger {
  require 0 <= year < run.years.size

  spec now = run.years[year].value
  claim result.is_split_of(now, run.water_in(year), ring_cells(run.plan.site))

  // No unit is lost or counted twice, however many rings a pool covers.
  claim now.entered == result.shares.sum(share => share.units) + result.elsewhere + now.left

  split(run.years[year].value, run.water_in(year), ring_cells(run.plan.site))
}

fn ring_cells(site: Site) -> List<Cell> { sites.rings(site).map(ring => grid.cell_at(ring.point)) }

// Whether the gauge of the ring at `ring` shows at least 1 cm, and `cell` is in its pool.
spec fn is_in_bath(now: Snapshot, ring: Cell, cell: Cell) -> Bool {
  now.surface[ring] - now.ground[ring] >= grid.units_per_cm and now.are_joined(ring, cell)
}

spec fn is_in_any_bath(now: Snapshot, rings: [Cell], cell: Cell) -> Bool {
  any ring in rings { is_in_bath(now, ring, cell) }
}

spec fn share_a_pool(now: Snapshot, a: Cell, b: Cell) -> Bool {
  is_in_bath(now, a, b) and is_in_bath(now, b, a)
}

spec fn bath_water(now: Snapshot, water: Field, ring: Cell) -> Int {
  range_list(0, cell_count)
    .sum(cell => if is_in_bath(now, ring, cell) { Int(water[cell]) } else { 0 })
}

spec fn other_water(now: Snapshot, water: Field, rings: [Cell]) -> Int {
  range_list(0, cell_count)
    .sum(cell => if is_in_any_bath(now, rings, cell) { 0 } else { Int(water[cell]) })
}

// Each ring is named once, beside all the water in its pool, and the rest covers no ring.
spec fn Ledger.is_split_of(self, now: Snapshot, water: Field, rings: [Cell]) -> Bool {
  @elsewhere == other_water(now, water, rings)
    and (every ring in 0..rings.size { @shares.count(share => share.rings.has(ring)) == 1 })
    and every share in @shares { share.is_true_of(now, water, rings) }
}

spec fn Share.is_true_of(self, now: Snapshot, water: Field, rings: [Cell]) -> Bool {
  every ring in @rings {
    0 <= ring < rings.size and @units == bath_water(now, water, rings[ring])
  }
}

fn split(now: Snapshot, water: Field, rings: [Cell]) -> Ledger {
  proved require now.has_dry_edges()
  claim result.is_split_of(now, water, rings)
  claim result.shares.sum(share => share.units) + result.elsewhere == land.total(water)

  proof history.joining_is_mutual(now)
  var shares = List<Share>(), uncounted: Field = water
  for ring, cell in rings {
    invariant shares.sum(share => share.units) + land.total(uncounted) == land.total(water)
    invariant every share in shares { share.is_true_of(now, water, rings) }
    invariant every other in 0..rings.size {
      is_named = other < ring
        or any earlier in 0..ring { share_a_pool(now, rings[earlier], rings[other]) }
      shares.count(share => share.rings.has(other)) == (if is_named { 1 } else { 0 })
    }

    invariant every place in 0..cell_count {
      is_counted = any earlier in 0..ring { is_in_bath(now, rings[earlier], place) }
      uncounted[place] == (if is_counted { 0 } else { water[place] })
    }

    if shares.any(share => share.rings.has(ring)) { continue }
    if not is_covered(now, cell) {
      shares.push(Share { rings: [ring], units: 0 })
      continue
    }

    is_in_pool = now.pools_over([cell])
    var covered = List<Int>()
    for other, place in rings {
      invariant every named in covered { 0 <= named < other }
      invariant every seen in 0..other { covered.has(seen) == share_a_pool(now, cell, rings[seen]) }

      if is_in_pool[place] and is_covered(now, place) { covered.push(other) }
    }

    // No earlier ring is in this pool, so none of its water has been counted.
    prove every earlier in 0..ring { not share_a_pool(now, rings[earlier], cell) }
    prove every place in 0..cell_count {
      if is_in_pool[place] { uncounted[place] == water[place] }
    }

    units = drain(edit uncounted, is_in_pool)
    prove every other in covered { bath_water(now, water, rings[other]) == units }
    shares.push(Share { rings: covered, units })
  }

  prove land.total(uncounted) == other_water(now, water, rings)
  Ledger { shares, elsewhere: uncounted.sum(units => Int(units)) }
}

fn is_covered(now: Snapshot, ring: Cell) -> Bool { now.depth_cm(ring) > 0 }

// Takes all the water from a pool's cells.
fn drain(edit water: Field, is_in_pool: [Bool]) -> Int {
  claim land.total(water) + result == land.total(old water)
  claim every cell in 0..cell_count {
    water[cell] == (if is_in_pool[cell] { 0 } else { old water[cell] })
  }

  claim result == range_list(0, cell_count)
    .sum(cell => if is_in_pool[cell] { Int(old water[cell]) } else { 0 })

  var units = 0
  for cell in 0..cell_count {
    if is_in_pool[cell] { units += replace(edit water[cell], 0) }
  }

  units
}

// The letters of its rings, such as "A" or "C, D and E".
pub fn Share.letters(self, of_site: [Ring]) -> Text {
  named = @rings.map(ring => of_site[ring].letter)
  last = named.size - 1
  if last == 0 { named[0] } else { "{named[..last].join(", ")} and {named[last]}" }
}
