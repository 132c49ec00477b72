// Runs a plan through its three centuries, and takes a snapshot of each year.
import ./course { Scene }
import ./grid { Cell, Field, cell_count, is_edge, neighbor }
import ./land { Land, Lifts, lift_at }
import ./piece { Piece }
import ./plan { Plan }
import ./sites
import ./slope { Inlets, Slope, weekly_water, weeks_a_year }

pub const last_year = 300

pub type Year = Int where 0 <= it <= last_year

// A small number for each cell.
pub type Tally = List<u8> where it.size == cell_count

pub data Snapshot {
  year: Int,
  ground: Field,
  surface: Field,
  // How often water has run over each cell lately, in eighths of a time a year.
  flow: Tally,
  // The years since the spring's water last ran over each cell, or came into its pool.
  idle_years: List<u8>,
  // For each ring, how many units of this year's water reached its pool.
  units_fed: List<Int>,
  entered: Int = 0,
  pooled: Int = 0,
  left: Int = 0,
  // What the later pieces that landed at the end of this year have added to `ground`.
  lifts: Lifts = Map(),
}

// Every year so far, from year 0.
pub type Years = [Frozen<Snapshot>]

// The ground of the last of `years` without its stone, which is the bare slope and the pieces.
pub fn seeded_ground(years: Years) -> Field {
  var ground = years[0].ground
  for year in years {
    for cell, lift in year.lifts { ground[cell] += lift }
  }

  ground
}

pub fn Snapshot.depth(self, cell: Cell) -> i32 { @surface[cell] - @ground[cell] }

pub fn Snapshot.depth_cm(self, cell: Cell) -> Int { Int(@depth(cell)) / grid.units_per_cm }

// Whether two cells are under one pool, so that no border can part them without crossing water.
pub spec fn Snapshot.are_joined(self, a: Cell, b: Cell) -> Bool {
  opaque

  @is_wet(a) and @is_wet(b) and every region: List<Bool> {
    if @keeps_pools_whole(region) { region[a] == region[b] }
  }
}

spec fn Snapshot.is_wet(self, cell: Cell) -> Bool { @surface[cell] != @ground[cell] }

// Whether any two wet cells that touch are both in the region, or both outside it.
spec fn Snapshot.keeps_pools_whole(self, region: [Bool]) -> Bool {
  opaque

  region.size == cell_count and every cell in 0..cell_count {
    if @is_wet(cell) and not is_edge(cell) {
      every side in 0..6 {
        if @is_wet(neighbor(cell, side)) { region[cell] == region[neighbor(cell, side)] }
      }
    }
  }
}

pub spec fn Snapshot.has_dry_edges(self) -> Bool {
  every cell in 0..cell_count { not (is_edge(cell) and @is_wet(cell)) }
}

// Each wet cell is in just one pool.
pub proof fn joining_is_mutual(now: Snapshot) {
  claim every a in 0..cell_count { now.are_joined(a, a) == now.is_wet(a) }
  claim every a in 0..cell_count {
    every b in 0..cell_count {
      if now.are_joined(a, b) {
        now.is_wet(b)
          and now.are_joined(b, a)
          and every c in 0..cell_count { now.are_joined(a, c) == now.are_joined(b, c) }
      }
    }
  }
}

proof fn neighbors_are_joined(now: Snapshot, start: Cell, cell: Cell, side: grid.Side) {
  require now.are_joined(start, cell) and not is_edge(cell) and now.is_wet(neighbor(cell, side))
  claim now.are_joined(start, neighbor(cell, side))
}

// A region that has a wet cell, and takes in every wet neighbor of its own, has all of that pool.
proof fn spreads_over_its_pool(now: Snapshot, region: List<Bool>, start: Cell) {
  require now.has_dry_edges() and region.size == cell_count and region[start] == now.is_wet(start)
  require every cell in 0..cell_count {
    if region[cell] and not is_edge(cell) {
      every side in 0..6 {
        region[neighbor(cell, side)] or not now.is_wet(neighbor(cell, side))
      }
    }
  }

  claim every cell in 0..cell_count {
    if now.are_joined(start, cell) { region[cell] }
  }
}

// For each cell, whether it's under the same pool as any of `starts`.
pub fn Snapshot.pools_over(self, starts: [Cell]) -> List<Bool> {
  claim terminates
  claim result.size == cell_count

  spec is_one_pool = starts.size == 1 and @has_dry_edges()
  claim if is_one_pool {
    every cell in 0..cell_count { result[cell] == @are_joined(starts[0], cell) }
  }

  var is_in_pool = List.filled(cell_count, false), waiting: List<Cell> = starts
  proof joining_is_mutual(self)
  while waiting.pop() is some(cell) {
    // All that's been reached is in the pool, and all that's beside it has been reached.
    invariant if is_one_pool {
      every other in 0..cell_count {
        if is_in_pool[other] or (waiting.has(other) and @is_wet(other)) {
          @is_wet(other) and @are_joined(starts[0], other)
        }
      }
    }

    invariant every start in starts {
      is_in_pool[start] or not @is_wet(start) or waiting.has(start)
    }

    invariant every other in 0..cell_count {
      if is_in_pool[other] and not is_edge(other) {
        every side in 0..6 {
          next = neighbor(other, side)
          is_in_pool[next] or not @is_wet(next) or waiting.has(next)
        }
      }
    }

    decreases (is_in_pool.count(is_in => not is_in), waiting.size)

    if is_in_pool[cell] or @depth(cell) == 0 { continue }
    prove every side in 0..6 {
      if is_one_pool and @is_wet(neighbor(cell, side)) {
        @are_joined(starts[0], neighbor(cell, side))
      }
    } by {
      neighbors_are_joined(self, starts[0], cell, side)
    }

    is_in_pool[cell] = true
    for side in 0..6 { waiting.push(neighbor(cell, side)) }
  }

  proof if is_one_pool { spreads_over_its_pool(self, is_in_pool, starts[0]) }
  is_in_pool
}

// The page shows `years`, and only the methods here can add to those.
pub type Run {
  pub readonly plan: Plan,
  pub readonly years: List<Frozen<Snapshot>>,
  // Each year's slope as the water left it, before that year's later pieces landed.
  slopes: List<Frozen<Slope>>,
  ring_cells: List<Cell>,
}
  claim @years.size > 0 and @slopes.size == @years.size
  claim every year, now in @years { now.value.shows(@slopes[year].value) }
  claim every real in @slopes { real.spring == grid.cell_at(sites.spring(@plan.site)) }
  // A piece lands in its own year, and in no other.
  claim @years[0].ground == @plan.ground() and @years[0].lifts.is_empty()
  claim every year in 1..@years.size {
    @slopes[year].land.is_lifted_by(@plan.pieces_in(year), @years[year].lifts)
  }
  // The three rules hold of every year that the slider can reach.
  claim every year, now in @years {
    now.year == year and now.value.adds_up() and now.value.has_level_pools()
  }
  claim every year in 1..@years.size { @years[year].value.has_grown_from(@years[year - 1].value) }
  // Until its pieces land, each year comes from the last by the steps that water may take.
  claim every year in 1..@years.size {
    @years[year].value.comes_from(
      @years[year - 1].value,
      @slopes[year].scenes,
      @slopes[year].spring,
    )
  }
  // The past never changes.
  claim every method {
    identical(@years, old @years + [@years[@years.size - 1]]) and @plan == old @plan
  }

spec fn Snapshot.shows(self, real: Slope) -> Bool {
  real.land.can_take(@lifts)
    and @lies_on(real.land)
    and @entered == real.entered
    and @pooled == real.land.pooled()
    and @left == real.left
}

// Whether this is that land with the year's pieces on top, and just the same water on every cell.
spec fn Snapshot.lies_on(self, under: Land) -> Bool {
  every cell in 0..cell_count {
    @ground[cell] == under.ground[cell] + lift_at(@lifts, cell)
      and @surface[cell] == under.surface[cell] + lift_at(@lifts, cell)
  }
}

spec fn Snapshot.adds_up(self) -> Bool {
  @entered == @year * weeks_a_year * weekly_water and @entered == @pooled + @left
}

// No water stands on an edge, or higher than anything beside it.
spec fn Snapshot.has_level_pools(self) -> Bool {
  opaque

  every cell in 0..cell_count {
    @surface[cell] == @ground[cell]
      or (@surface[cell] > @ground[cell]
        and not is_edge(cell)
        and every side in 0..6 { @surface[neighbor(cell, side)] >= @surface[cell] })
  }
}

// No cell has lost stone, and one that has gained some is shown with water running over it.
spec fn Snapshot.has_grown_from(self, before: Snapshot) -> Bool {
  opaque

  every cell in 0..cell_count {
    stone = @ground[cell] - lift_at(@lifts, cell) - before.ground[cell]
    lift_at(@lifts, cell) >= 0 and (stone == 0 or (stone > 0 and @flow[cell] > 0))
  }
}

// Whether these steps lead from `before` to this year, whose flow fades wherever they didn't go.
spec fn Snapshot.comes_from(self, before: Snapshot, scenes: [Scene], spring: Cell) -> Bool {
  if not course.is_course(scenes, spring) { return false }
  (first, last) = (scenes[0], scenes[scenes.size - 1])
  before.ground == first.land.ground
    and before.surface == first.land.surface
    and before.rests_in(first)
    and @lies_on(last.land)
    and @rests_in(last)
    and first.runs == grid.zeros()
    and every cell in 0..cell_count {
      if last.runs[cell] > 0 { @flow[cell] > 0 } else { @flow[cell] <= before.flow[cell] * 3 / 4 }
    }
}

spec fn Snapshot.rests_in(self, scene: Scene) -> Bool {
  @pooled == scene.land.pooled() and @left == scene.left and scene.trickle.units == 0
}

pub fn Run.new(laid: Plan) -> Run {
  claim terminates
  claim result.plan == laid and result.years.size == 1
  claim result.years[0].ground == laid.ground() and result.years[0].surface == laid.ground()

  ground = laid.ground()
  start = Slope(ground, grid.cell_at(sites.spring(laid.site)))
  ring_cells = sites.rings(laid.site).map(ring => grid.cell_at(ring.point))

  // Year 0 shows where the first year's water will run, so that a twig can be laid in its way.
  var trial = copy start
  trial.pass_year()
  first = Snapshot {
    year: 0,
    ground,
    surface: ground,
    flow: trial.runs.map(eighths),
    idle_years: List.filled(cell_count, u8(0)),
    units_fed: ring_cells.map(_ => 0),
  }

  Run { plan: laid, years: [Frozen.of(first)], slopes: [Frozen.of(start)], ring_cells }
}

pub fn Run.pass_year(edit self) {
  claim terminates

  latest = @years[@years.size - 1]
  var real = @slopes[@slopes.size - 1].value.lifted(latest.lifts)
  weeks = real.pass_year()
  var next = Snapshot {
    year: latest.year + 1,
    ground: real.land.ground,
    surface: real.land.surface,
    flow: flow_after(latest, real.runs),
    idle_years: [],
    units_fed: [],
    entered: real.entered,
    pooled: real.land.count_pooled(),
    left: real.left,
  }

  is_fed = next.pools_over(weeks.flat_map(inlets => inlets.map(inlet => inlet.cell)))
  next.idle_years = List.filled_by(cell_count, cell => {
    if is_fed[cell] or real.runs[cell] > 0 { u8(0) } else { min(latest.idle_years[cell], 254) + 1 }
  })

  next.units_fed = @ring_cells.map(cell => count_fed(weeks, next.pools_over([cell])))
  next.land_pieces(real.land, @plan.pieces_in(next.year))
  prove every cell in 0..cell_count {
    real.land.ground[cell] == latest.ground[cell]
      or (real.land.ground[cell] > latest.ground[cell] and next.flow[cell] > 0)
  }

  prove next.has_grown_from(latest.value)

  // Without this step, the proof takes a long search.
  prove next.comes_from(latest.value, real.scenes, real.spring)
  @years.push(Frozen.of(next))
  @slopes.push(Frozen.of(real))
}

// The units of water on each cell in a year. That year's pieces moved none of them.
pub fn Run.water_in(self, year: Int) -> Field {
  require 0 <= year < @years.size
  claim land.total(result) == @years[year].pooled
  claim every cell in 0..cell_count {
    result[cell] >= @years[year].surface[cell] - @years[year].ground[cell] >= 0
  }

  @slopes[year].land.water()
}

// The run of a changed plan, as far as the first year that differs. No water is followed again.
pub fn Run.replanned(self, laid: Plan) -> Run {
  require laid.site == @plan.site

  spec first = @plan.first_change(laid) else @years.size
  claim result.plan == laid and result.years.size == min(first + 1, @years.size)

  // A piece changes no year before its own.
  claim every year in 0..min(first, @years.size) { identical(result.years[year], @years[year]) }

  changed = @plan.first_change(laid) else @years.size
  if changed == 0 { return Run(laid) }
  if changed >= @years.size { return Run { ..self, plan: laid } }
  var now = copy @years[changed].value
  now.land_pieces(@slopes[changed].land, laid.pieces_in(changed))
  Run {
    plan: laid,
    years: @years[..changed] + [Frozen.of(now)],
    slopes: @slopes[..=changed],
    ring_cells: @ring_cells,
  }
}

// Ends the year with these pieces on the land that its water left.
fn Snapshot.land_pieces(edit self, under: Land, pieces: [Piece]) {
  claim under.can_take(@lifts) and under.is_lifted_by(pieces, @lifts)
  claim every cell in 0..cell_count { lift_at(@lifts, cell) >= 0 }
  claim @lies_on(under) and @has_level_pools()
  claim identical(self, Snapshot { ..old self, ground: @ground, surface: @surface, lifts: @lifts })

  @lifts = under.lifts_from(pieces)
  var raised = under
  raised.lift(@lifts)
  @ground = raised.ground
  @surface = raised.surface
}

// The water of earlier years ran under a new piece and not over it, so there it's forgotten.
fn flow_after(latest: Snapshot, runs: Field) -> Tally {
  claim every cell in 0..cell_count {
    if runs[cell] > 0 { result[cell] > 0 } else { result[cell] <= latest.flow[cell] * 3 / 4 }
  }

  List.filled_by(cell_count, cell => {
    earlier = if latest.flow[cell] > 0 and latest.lifts.has(cell) {
      0
    } else {
      Int(latest.flow[cell])
    }

    u8((earlier * 3 + eighths(runs[cell])) / 4)
  })
}

fn eighths(runs: i32) -> u8 { u8(min(Int(runs) * 8, 255)) }

// A week's water may come into one pool several times as that rises, and only the first counts.
fn count_fed(weeks: [Inlets], is_in_pool: [Bool]) -> Int {
  weeks.sum(inlets => Int(inlets.first_where(inlet => is_in_pool[inlet.cell])?.units else 0))
}
