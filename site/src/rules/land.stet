// The ground and the water that stands on it. Only the two methods here can change either.
import ./grid { Cell, Field, cell_count, is_edge, neighbor }
import ./pool { has_way_down }

pub type Units = i32 where it >= 0

pub type Land {
  pub readonly ground: Field,
  // The top of the water, or the ground where that's dry.
  pub readonly surface: Field,
  // Pooled water that's too little to raise every cell of its pool by a whole unit. It's noted at
  // the cell where it arrived, and counts toward the pool's next rise.
  spare: Field,
}
  claim every cell in 0..cell_count { @surface[cell] >= @ground[cell] and @spare[cell] >= 0 }
  // Water never stands higher than anything beside it. So every pool is dead level, and none is
  // ever above the lowest point of its rim.
  claim every cell in 0..cell_count {
    if @surface[cell] > @ground[cell] {
      not is_edge(cell) and every side in 0..6 { @surface[neighbor(cell, side)] >= @surface[cell] }
    }
  }

pub fn Land.new(ground: Field) -> Land {
  claim result.ground == ground and result.pooled() == 0

  Land { ground, surface: ground, spare: grid.zeros() }
}

pub fn Land.is_wet(self, cell: Cell) -> Bool { @surface[cell] > @ground[cell] }

spec fn total(field: [i32]) -> Int { field.sum(units => Int(units)) }

// All the water that stands on the slope, measured cell by cell.
pub spec fn Land.pooled(self) -> Int { total(@surface) - total(@ground) + total(@spare) }

pub fn Land.count_pooled(self) -> Int {
  claim result == @pooled()

  @surface.sum(top => Int(top)) - @ground.sum(bed => Int(bed)) + @spare.sum(units => Int(units))
}

// Adds stone to a cell that water can run off, which is never one under a pool.
pub fn Land.grow(edit self, cell: Cell, stone: Units) {
  proved require has_way_down(@surface, cell)
  claim not (old self).is_wet(cell) and @pooled() == old @pooled()
  claim @ground[cell] == old @ground[cell] + stone
  claim every other in 0..cell_count { other == cell or @ground[other] == old @ground[other] }

  @ground[cell] += stone
  @surface[cell] += stone
}

// Some water on the move.
pub data Trickle { cell: Cell, units: Units }

// Lets a trickle into the pool or the hollow where it is, and returns what's left of it. A full
// pool passes it all on to its lip. Any other rises, as far as the lowest point of its rim.
pub fn Land.receive(edit self, trickle: Trickle) -> Trickle {
  claim @ground == old @ground
  claim @pooled() + result.units == old @pooled() + trickle.units
  claim if result.cell != trickle.cell { @is_lowest_of_rim(result.cell, @surface[trickle.cell]) }

  // A full pool can't hoard water, and no other can hide enough to raise it.
  spec surveyed = pool.survey(old @surface, trickle.cell)
  claim match surveyed.outlet {
    :lip(lip) => result.cell == lip and result.units == trickle.units
    :rim(_) => every cell in surveyed.cells {
      @spare[cell] < (if cell == trickle.cell { surveyed.cells.size } else { 1 })
    }
  }

  found = pool.survey(@surface, trickle.cell)
  rim = match found.outlet {
    :lip(lip) => return Trickle { ..trickle, cell: lip }
    :rim(height) => height
  }

  units = trickle.units + collect(edit @spare, found.cells)
  area = i32(found.cells.size)
  room = rim - @surface[trickle.cell]
  rise = min(room, units / area)
  raise(edit @surface, found.cells, rise)
  rest = units - rise * area
  if rise == room { return Trickle { ..trickle, units: rest } }
  @spare[trickle.cell] += rest
  Trickle { ..trickle, units: 0 }
}

// Whether `lip` is bare ground at exactly `level`, and no pool at that level has a lower bank.
pub spec fn Land.is_lowest_of_rim(self, lip: Cell, level: i32) -> Bool {
  not @is_wet(lip) and @ground[lip] == level and every cell in 0..cell_count {
    if @is_wet(cell) and @surface[cell] == level {
      every side in 0..6 {
        @is_wet(neighbor(cell, side)) or @ground[neighbor(cell, side)] >= @ground[lip]
      }
    }
  }
}

// Takes all the spare water from these cells.
fn collect(edit spare: Field, cells: [Cell]) -> Units {
  proved require every cell in 0..cell_count { spare[cell] >= 0 }
  claim every cell in 0..cell_count { spare[cell] >= 0 }
  claim every cell in cells { spare[cell] == 0 }
  claim total(spare) + result == total(old spare)

  var units: Units = 0
  for cell in cells {
    units += spare[cell]
    spare[cell] = 0
  }

  units
}

fn raise(edit surface: Field, cells: [Cell], rise: i32) {
  proved require every later in 0..cells.size {
    every earlier in 0..later { cells[earlier] != cells[later] }
  }

  claim total(surface) == total(old surface) + rise * cells.size
  claim every cell in 0..cell_count {
    surface[cell] == old surface[cell] + (if cells.has(cell) { rise } else { 0 })
  }

  for cell in cells { surface[cell] += rise }
}
