// All that water may do, one step at a time. None of this runs: Slope is proved to follow it.
import ./grid { Cell, Field, cell_count, is_edge, neighbor }
import ./growth { Current, Percent }
import ./land { Land, Trickle }
import ./pool { has_way_down }
import ./slope { weekly_water, weeks_a_year }

// The whole slope at one instant. `trickle` has no units once the week's water has come to rest,
// and `current` is how it ran over the last cell that it left.
pub spec data Scene { land: Land, runs: Field, left: Int, trickle: Trickle, current: Current }

// Whether each scene comes from the one before it by one step.
pub spec fn is_course(scenes: [Scene], spring: Cell) -> Bool {
  scenes.size > 0 and every at in 1..scenes.size { is_step(scenes[at - 1], scenes[at], spring) }
}

// The same course, one step longer.
pub spec fn extended(scenes: [Scene], next: Scene, spring: Cell) -> [Scene] {
  opaque

  require is_course(scenes, spring) and is_step(scenes[scenes.size - 1], next, spring)
  claim is_course(result, spring)
    and identical(result[0], scenes[0])
    and identical(result[result.size - 1], next)

  scenes + [next]
}

pub spec fn is_step(before: Scene, after: Scene, spring: Cell) -> Bool {
  opaque

  if before.trickle.units == 0 { return pours(before, after, spring) }
  if not has_way_down(before.land.surface, before.trickle.cell) { return pools(before, after) }
  runs_over(before, after, spring)
    and if is_edge(before.trickle.cell) {
      leaves(before, after)
    } else {
      runs_downhill(before, after)
    }
}

// New water comes only from the spring.
spec fn pours(before: Scene, after: Scene, spring: Cell) -> Bool {
  identical(after.land, before.land)
    and after.runs == before.runs
    and after.left == before.left
    and after.trickle.cell == spring
    and after.trickle.units == weekly_water
    and after.current.speed == 0
    and after.current.thinness == 0
}

// Water with no way down raises its pool, or crosses it to the lip. It leaves no stone.
spec fn pools(before: Scene, after: Scene) -> Bool {
  after.land.has_received(before.land, before.trickle, after.trickle)
    and after.current == before.current
    and after.runs == before.runs
    and after.left == before.left
}

// Water on an edge is all counted as having left. It goes over as quick and as thin as it came.
spec fn leaves(before: Scene, after: Scene) -> Bool {
  after.trickle.units == 0
    and after.left == before.left + before.trickle.units
    and after.current.speed == before.current.speed
    and after.current.thinness == before.current.thinness
}

// Any other water all goes on to a lower cell that touches its own.
spec fn runs_downhill(before: Scene, after: Scene) -> Bool {
  (from, to) = (before.trickle.cell, after.trickle.cell)
  after.trickle.units == before.trickle.units
    and after.left == before.left
    and grid.touches(from, to)
    and before.land.surface[to] < before.land.surface[from]
    and is_as_quick_as_its_drop(before.land.surface, from, after.current.speed)
    and is_thinnest_at_a_lip(before.land, from, before.current.thinness, after.current.thinness)
}

// The speed is that of the steepest way down from the cell.
pub spec fn is_as_quick_as_its_drop(surface: Field, cell: Cell, speed: Percent) -> Bool {
  opaque

  not is_edge(cell) and any steepest in 0..6 {
    drop = surface[cell] - surface[neighbor(cell, steepest)]
    0 < drop <= i32.max_value()
      and speed == growth.speed(i32(drop))
      and every side in 0..6 { surface[cell] - surface[neighbor(cell, side)] <= drop }
  }
}

// Water is as thin as it can be at the lip of a pool that's 2 cm deep there. Away from any lip, it
// loses a quarter of its thinness at each cell.
pub spec fn is_thinnest_at_a_lip(
  terrain: Land,
  cell: Cell,
  before: Percent,
  after: Percent,
) -> Bool {
  opaque

  if is_lip(terrain, cell, 2 * grid.units_per_cm) { return after == 100 }
  if is_lip(terrain, cell, 1) { after >= before * 3 / 4 } else { after == before * 3 / 4 }
}

// Whether an inner cell is level with water beside it that's at least `depth` deep.
pub spec fn is_lip(terrain: Land, cell: Cell, depth: Int) -> Bool {
  not is_edge(cell) and any side in 0..6 {
    next = neighbor(cell, side)
    terrain.surface[next] == terrain.surface[cell] and terrain.depth(next) >= depth
  }
}

// One run is counted at the cell that the water is on. That cell gains the stone that this current
// leaves, rounded up or down, and no other cell gains any.
spec fn runs_over(before: Scene, after: Scene, spring: Cell) -> Bool {
  cell = before.trickle.cell
  gain = after.land.ground[cell] - before.land.ground[cell]
  after.land.has_grown(before.land, cell)
    and after.current.crowding == min(before.runs[cell], weeks_a_year)
    and after.current.minerals == slope.minerals(spring, cell)
    and growth.stone(after.current, 0) <= gain <= growth.stone(after.current, 1023)
    and every other in 0..cell_count {
      after.runs[other] == before.runs[other] + (if other == cell { 1 } else { 0 })
    }
}

// Whether there's water on this cell, which isn't under a pool and which it can run off.
pub spec fn Scene.is_running_at(self, cell: Cell) -> Bool {
  @trickle.units > 0
    and @trickle.cell == cell
    and not @land.is_wet(cell)
    and has_way_down(@land.surface, cell)
}

// The units that are about to go over an edge.
pub spec fn Scene.leaving(self) -> Int {
  if is_edge(@trickle.cell) { @trickle.units } else { 0 }
}

// No water vanishes in the middle of the slope: what has left is just what came to an edge.
pub proof fn water_leaves_only_at_an_edge(scenes: [Scene], spring: Cell) {
  require is_course(scenes, spring)

  spec last = scenes.size - 1
  claim scenes[last].left == scenes[0].left + scenes[..last].sum(scene => scene.leaving())

  decreases scenes.size

  if scenes.size > 1 { water_leaves_only_at_an_edge(scenes[..last], spring) }
}

// No run is counted and no stone grows on a cell, unless the spring's water was running there.
pub proof fn stone_grows_only_where_water_runs(scenes: [Scene], spring: Cell, cell: Cell) {
  require is_course(scenes, spring)

  spec last = scenes.size - 1
  spec times = scenes[..last].count(scene => scene.is_running_at(cell))
  claim scenes[last].runs[cell] == scenes[0].runs[cell] + times
  claim times > 0 or scenes[last].land.ground[cell] == scenes[0].land.ground[cell]

  decreases scenes.size

  if scenes.size > 1 {
    stone_grows_only_where_water_runs(scenes[..last], spring, cell)
  }
}
