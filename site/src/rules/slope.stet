// A spring and the land below it. Each week's water is followed until all of it has come to rest
// in a pool or has left the slope.
import ./course { Scene, is_course }
import ./grid { Cell, Field, cell_count, is_edge, neighbor }
import ./growth { Current, Percent }
import ./land { Land, Lifts, Trickle }
import ./noise
import ./pool { has_way_down }

pub const weeks_a_year = 52
pub const weekly_water = 10_000

// These are in meters, from the spring and from the slope's foot.
const cooling_distance = 5.0
const fading_distance = 4.5

pub type Slope {
  pub readonly land: Land,
  // How many times water has run over each cell this year.
  pub readonly runs: Field,
  // The units of water that have come from the spring, and those that have gone over an edge.
  pub readonly entered: Int = 0,
  pub readonly left: Int = 0,
  pub readonly spring: Cell,
  week: Int = 0,
  // For the proofs, every step that this year's water has taken.
  pub readonly scenes: ProofOnly<List<Scene>>,
}
  claim @entered == @land.pooled() + @left
  // Those steps lead to the slope as it is now, with all its water at rest.
  claim is_course(@scenes, @spring) and @rests_in(@scenes[@scenes.size - 1], @runs)
  // And they began from the slope as it was before, so no method can change it in any other way.
  claim every pub method {
    (old self).rests_in(@scenes[0], grid.zeros()) and @spring == old @spring
  }

// Whether a scene shows this slope with these runs, and no water on the move.
pub spec fn Slope.rests_in(self, scene: Scene, runs: Field) -> Bool {
  identical(scene.land, @land)
    and scene.runs == runs
    and scene.left == @left
    and scene.trickle.units == 0
}

pub fn Slope.new(ground: Field, spring: Cell) -> Slope {
  claim result.land.ground == ground and result.land.surface == ground and result.spring == spring
  claim result.entered == 0 and result.left == 0

  (bare, runs) = (Land(ground), grid.zeros())
  spec trickle = Trickle { cell: spring, units: 0 }
  spec first = Scene { land: bare, runs, left: 0, trickle, current: growth.still }
  Slope { land: bare, runs, spring, scenes: proof_only([first]) }
}

// The same slope once some pieces have landed on it. Its course of steps begins afresh from there.
pub fn Slope.lifted(self, lifts: Lifts) -> Slope {
  proved require @land.can_take(lifts)
  claim result.entered == @entered and result.left == @left and result.spring == @spring
  claim every cell in 0..cell_count {
    result.land.ground[cell] == @land.ground[cell] + land.lift_at(lifts, cell)
      and result.land.depth(cell) == @land.depth(cell)
  }

  var raised = @land
  raised.lift(lifts)
  spec first = Scene { ..@scenes[@scenes.size - 1], land: raised }
  Slope { ..self, land: raised, scenes: proof_only([first]) }
}

// Each place where one week's water came into a pool, in order, and how much of it did.
pub type Inlets = List<Trickle>

pub fn Slope.pass_year(edit self) -> ignorable List<Inlets> {
  claim terminates
  claim @entered == old @entered + weeks_a_year * weekly_water
  claim every cell in 0..cell_count { @land.ground[cell] >= old @land.ground[cell] }
  claim every cell in 0..cell_count {
    @runs[cell] > 0 or @land.ground[cell] == old @land.ground[cell]
  }

  var weeks = List<Inlets>()
  @runs = grid.zeros()
  @scenes = proof_only([Scene { ..@scenes[@scenes.size - 1], runs: @runs }])
  for week in 0..weeks_a_year {
    invariant @entered == old @entered + week * weekly_water
    invariant (old self).rests_in(@scenes[0], grid.zeros())

    weeks.push(@pass_week())
  }

  weeks
}

fn Slope.pass_week(edit self) -> Inlets {
  claim terminates
  claim @entered == old @entered + weekly_water and @spring == old @spring
  claim identical(@scenes[0], old @scenes[0])
  claim every cell in 0..cell_count { @has_grown_fairly(old self, cell) }

  var trickle = Trickle { cell: @spring, units: weekly_water }
  var current = growth.still
  var inlets = List<Trickle>()
  @entered += trickle.units
  @week += 1
  spec var now = Scene { land: @land, runs: @runs, left: @left, trickle, current }
  @scenes = proof_only(course.extended(@scenes, now, @spring))
  while trickle.units > 0 {
    invariant @entered == @land.pooled() + @left + trickle.units
    invariant is_course(@scenes, @spring) and identical(@scenes[0], old @scenes[0])
    invariant identical(now, Scene { land: @land, runs: @runs, left: @left, trickle, current })
    invariant identical(@scenes[@scenes.size - 1], now)

    // Each turn uses up some water, or else takes it lower, or else takes it to a pool's lip.
    decreases (
      if trickle.units == 0 { 0 } else { @land.total_odd_units() + trickle.units },
      @land.surface[trickle.cell] - i32.min_value(),
      if has_way_down(@land.surface, trickle.cell) { 0 } else { 1 },
    )

    cell = trickle.cell
    if not has_way_down(@land.surface, cell) {
      inlets.push(trickle)
      trickle = @land.receive(trickle)
      spec now = Scene { land: @land, runs: @runs, left: @left, trickle, current }
      @scenes = proof_only(course.extended(@scenes, now, @spring))
      continue
    }

    if is_edge(cell) {
      @left += trickle.units
      trickle.units = 0
    } else {
      trickle.cell = downhill(@land.surface, cell, @week)
      shape_current(edit current, @land, cell)
    }

    current.crowding = u8(min(@runs[cell], weeks_a_year))
    current.minerals = minerals(@spring, cell)
    @land.grow(cell, growth.stone(current, noise.roll(@week, cell)))
    @runs[cell] += 1
    spec now = Scene { land: @land, runs: @runs, left: @left, trickle, current }
    @scenes = proof_only(course.extended(@scenes, now, @spring))
  }

  inlets
}

// Whether a cell has lost no stone since `before`, and has gained some only if water ran over it.
spec fn Slope.has_grown_fairly(self, before: Slope, cell: Cell) -> Bool {
  gain = @land.ground[cell] - before.land.ground[cell]
  runs = @runs[cell] - before.runs[cell]
  gain >= 0 and runs >= 0 and (gain == 0 or runs > 0)
}

// The lowest of an inner cell's neighbors.
pub fn steepest(surface: Field, cell: Cell) -> Cell {
  claim any side in 0..6 { result == neighbor(cell, side) }
  claim every side in 0..6 { surface[result] <= surface[neighbor(cell, side)] }

  var lowest = neighbor(cell, 0)
  for side in 1..6 {
    if surface[neighbor(cell, side)] < surface[lowest] { lowest = neighbor(cell, side) }
  }

  lowest
}

pub fn steepest_drop(surface: Field, cell: Cell) -> i32 {
  surface[cell] - surface[steepest(surface, cell)]
}

// Where water goes next. It favors the steepest way, but wanders enough to spread into a fan.
fn downhill(surface: Field, cell: Cell, week: Int) -> Cell {
  proved require has_way_down(surface, cell) and not is_edge(cell)
  claim surface[result] < surface[cell] and grid.touches(cell, result)

  var best = cell, strongest = 0
  for side in 0..6 {
    next = neighbor(cell, side)
    if surface[next] >= surface[cell] { continue }
    pull = (Int(surface[cell]) - surface[next]) * (54 + noise.roll(next, week))
    if pull > strongest { (best, strongest) = (next, pull) }
  }

  best
}

// Sets how quick and how thin the water is as it runs off an inner cell.
fn shape_current(edit current: Current, terrain: Land, cell: Cell) {
  proved require has_way_down(terrain.surface, cell) and not is_edge(cell)
  claim course.is_as_quick_as_its_drop(terrain.surface, cell, current.speed)
  claim course.is_thinnest_at_a_lip(terrain, cell, old current.thinness, current.thinness)

  current.speed = growth.speed(steepest_drop(terrain.surface, cell))
  current.thinness = max(current.thinness * 3 / 4, thinness_at_lip(terrain, cell))
}

// A pool spreads the water out at its lip, once it's more than a puddle.
fn thinness_at_lip(terrain: Land, cell: Cell) -> Percent {
  proved require not is_edge(cell)
  claim if course.is_lip(terrain, cell, 2 * grid.units_per_cm) { result == 100 }
  claim if not course.is_lip(terrain, cell, 1) { result == 0 }

  var deepest = 0
  for side in 0..6 {
    next = neighbor(cell, side)
    if terrain.surface[next] == terrain.surface[cell] {
      deepest = max(deepest, terrain.surface[next] - terrain.ground[next])
    }
  }

  min(deepest / 2, 100)
}

// Water only lets go of its minerals as it cools, and by the slope's foot it has few left.
pub fn minerals(spring: Cell, cell: Cell) -> Percent {
  place = grid.center(cell)
  cooled = grid.center(spring).distance_to(place) / cooling_distance
  remaining = 0.08 + (grid.length - place.y) / fading_distance
  (min(cooled * cooled, remaining) * 100.0).to_int_clamped(0, 100)
}
