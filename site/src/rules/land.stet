// The ground and the water that stands on it. Only the three methods here can change either.
import ./grid { Cell, Field, cell_count, is_edge, neighbor }
import ./piece { Piece }
import ./pool { has_way_down }

pub type Units = i32 where it >= 0

pub type Land {
  pub readonly ground: Field,
  // The top of the water, or the ground where that's dry.
  pub readonly surface: Field,
  // Pooled water that's too little to raise every cell of its pool by a whole unit. It's noted at
  // the cell where it arrived, and counts toward the pool's next rise.
  odd_units: Field,
}
  claim every cell in 0..cell_count { @surface[cell] >= @ground[cell] and @odd_units[cell] >= 0 }
  // Water never stands higher than anything beside it. So every pool is dead level, and none is
  // ever above the lowest point of its rim.
  claim every cell in 0..cell_count {
    if @surface[cell] > @ground[cell] {
      not is_edge(cell) and every side in 0..6 { @surface[neighbor(cell, side)] >= @surface[cell] }
    }
  }
  // Odd units are only ever where they can't run off, so none is lost in the middle of a stream.
  claim every cell in 0..cell_count { @odd_units[cell] == 0 or not has_way_down(@surface, cell) }
  // No method takes away stone, or water that has come to stand.
  claim every method {
    every cell in 0..cell_count {
      @ground[cell] >= old @ground[cell] and @depth(cell) >= (old self).depth(cell)
    }
  }

pub fn Land.new(ground: Field) -> Land {
  claim result.ground == ground and result.surface == ground and result.pooled() == 0

  Land { ground, surface: ground, odd_units: grid.zeros() }
}

pub fn Land.is_wet(self, cell: Cell) -> Bool { @surface[cell] > @ground[cell] }

pub spec fn Land.depth(self, cell: Cell) -> Int { @surface[cell] - @ground[cell] }

pub spec fn total(field: [i32]) -> Int { field.sum(units => Int(units)) }

// All the water that stands on the slope, measured cell by cell.
pub spec fn Land.pooled(self) -> Int { total(@surface) - total(@ground) + total(@odd_units) }

pub spec fn Land.total_odd_units(self) -> Int {
  claim result >= 0

  total(@odd_units)
}

pub fn Land.count_pooled(self) -> Int {
  claim result == @pooled()

  @surface.sum(top => Int(top)) - @ground.sum(bed => Int(bed)) + @odd_units.sum(units => Int(units))
}

// The units of water on each cell, including those that are too few to raise its pool.
pub fn Land.water(self) -> Field {
  claim total(result) == @pooled()
  claim every cell in 0..cell_count { result[cell] >= @depth(cell) }
  claim every cell in 0..cell_count { (result[cell] > 0) == @holds_water(cell) }

  List.filled_by(cell_count, cell => @surface[cell] - @ground[cell] + @odd_units[cell])
}

// Adds stone to a cell that water can run off, which is never one under a pool.
pub fn Land.grow(edit self, cell: Cell, stone: Units) {
  proved require has_way_down(@surface, cell)
  claim @has_grown(old self, cell) and @ground[cell] == old @ground[cell] + stone
  claim @total_odd_units() == old @total_odd_units()

  @ground[cell] += stone
  @surface[cell] += stone
}

// Whether all that has changed since `before` is that this dry cell may have gained some stone.
pub spec fn Land.has_grown(self, before: Land, cell: Cell) -> Bool {
  not before.is_wet(cell)
    and not @is_wet(cell)
    and @ground[cell] >= before.ground[cell]
    and @odd_units == before.odd_units
    and @pooled() == before.pooled()
    and every other in 0..cell_count {
      other == cell
        or (@ground[other] == before.ground[other] and @surface[other] == before.surface[other])
    }
}

// Even a unit that's too little to raise its pool is water that a piece mustn't move.
pub fn Land.holds_water(self, cell: Cell) -> Bool { @is_wet(cell) or @odd_units[cell] > 0 }

// The cells that some pieces raise, and by how much.
pub type Lifts = Map<Cell, i32>

pub spec fn lift_at(lifts: Lifts, cell: Cell) -> Int { lifts.get(cell) else 0 }

// What one year's pieces would do if they landed here.
pub fn Land.lifts_from(self, pieces: [Piece]) -> Lifts {
  claim @can_take(result) and @is_lifted_by(pieces, result)

  var lifts = Lifts()
  if pieces.is_empty() { return lifts }
  for cell in 0..cell_count {
    height = piece.joint_lift(pieces, cell)
    if height > 0 and not @holds_water(cell) { lifts[cell] = height }
  }

  lifts
}

// Whether these lifts give the pieces their whole height on each cell that holds no water.
pub spec fn Land.is_lifted_by(self, pieces: [Piece], lifts: Lifts) -> Bool {
  every cell in 0..cell_count {
    lift_at(lifts, cell) == (if @holds_water(cell) { 0 } else { piece.joint_lift(pieces, cell) })
  }
}

pub spec fn Land.can_take(self, lifts: Lifts) -> Bool {
  every cell, height in lifts { height > 0 and not @holds_water(cell) }
}

pub fn Land.lift(edit self, lifts: Lifts) {
  proved require @can_take(lifts)
  claim every cell in 0..cell_count { @ground[cell] == old @ground[cell] + lift_at(lifts, cell) }

  // Laying a piece never moves, adds or loses any water.
  claim every cell in 0..cell_count { @depth(cell) == (old self).depth(cell) }
  claim @odd_units == old @odd_units and @pooled() == old @pooled()

  for cell, height in lifts {
    invariant every other in 0..cell_count {
      done = if _rest.has(other) { 0 } else { lift_at(lifts, other) }
      @ground[other] == old @ground[other] + done and @surface[other] == old @surface[other] + done
    }

    @ground[cell] += height
    @surface[cell] += height
  }
}

// Some water on the move.
pub data Trickle { cell: Cell, units: Units }

// Lets a trickle into the pool or the hollow where it is, and returns what's left of it. A full
// pool passes it all on to its lip. Any other rises, as far as the lowest point of its rim.
pub fn Land.receive(edit self, trickle: Trickle) -> Trickle {
  claim terminates
  claim @has_received(old self, trickle, result)

  // A pool that rises and still has water to pass on has used some up, so that can't go on for
  // ever.
  claim result.units == 0
    or (has_way_down(@surface, result.cell) and identical(self, old self))
    or @total_odd_units() + result.units < old @total_odd_units() + trickle.units

  found = pool.survey(@surface, trickle.cell)
  rim = match found.outlet {
    :lip(lip) => return Trickle { ..trickle, cell: lip }
    :rim(height) => height
  }

  units = trickle.units + collect(edit @odd_units, found.cells)
  area = i32(found.cells.size)
  room = rim - @surface[trickle.cell]
  rise = min(room, units / area)
  raise(edit @surface, found.cells, rise)
  rest = units - rise * area
  if rise == room { return Trickle { ..trickle, units: rest } }
  @odd_units[trickle.cell] += rest
  Trickle { ..trickle, units: 0 }
}

// Whether this is the land `before`, once its pool has been `given` some water and passed on
// `rest`.
pub spec fn Land.has_received(self, before: Land, given: Trickle, rest: Trickle) -> Bool {
  if @ground != before.ground { return false }
  if @pooled() + rest.units != before.pooled() + given.units { return false }

  found = pool.survey(before.surface, given.cell)
  level = @surface[given.cell]
  match found.outlet {
    // A full pool can't hoard water. All of it goes on from the lowest point of the rim.
    :lip(lip) => identical(self, before)
      and rest.cell == lip
      and rest.units == given.units
      and @is_lowest_of_rim(lip, level)
    // Any other keeps it until it's up to that point, and can't hide enough to raise it further.
    :rim(height) => rest.cell == given.cell
      and before.surface[given.cell] <= level <= height
      and (rest.units == 0 or level == height)
      and every cell in 0..cell_count {
        if found.cells.has(cell) {
          @surface[cell] == level
            and @odd_units[cell] < (if cell == given.cell { found.cells.size } else { 1 })
        } else {
          @surface[cell] == before.surface[cell] and @odd_units[cell] == before.odd_units[cell]
        }
      }
  }
}

// Whether `lip` is bare ground at exactly `level`, and no pool at that level has a lower bank.
pub spec fn Land.is_lowest_of_rim(self, lip: Cell, level: i32) -> Bool {
  not @is_wet(lip) and @ground[lip] == level and every cell in 0..cell_count {
    if @is_wet(cell) and @surface[cell] == level {
      every side in 0..6 {
        @is_wet(neighbor(cell, side)) or @ground[neighbor(cell, side)] >= @ground[lip]
      }
    }
  }
}

// Takes all the odd units from these cells.
fn collect(edit odd_units: Field, cells: [Cell]) -> Units {
  proved require every cell in 0..cell_count { odd_units[cell] >= 0 }
  claim every cell in 0..cell_count {
    odd_units[cell] == (if cells.has(cell) { 0 } else { old odd_units[cell] })
  }

  claim total(odd_units) + result == total(old odd_units)

  var units: Units = 0
  for cell in cells {
    units += odd_units[cell]
    odd_units[cell] = 0
  }

  units
}

fn raise(edit surface: Field, cells: [Cell], rise: i32) {
  proved require pool.are_distinct(cells)
  claim total(surface) == total(old surface) + rise * cells.size
  claim every cell in 0..cell_count {
    surface[cell] == old surface[cell] + (if cells.has(cell) { rise } else { 0 })
  }

  for cell in cells { surface[cell] += rise }
}
