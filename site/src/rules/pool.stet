// Finds the way out of a pool.
import ./grid { Cell, Field, cell_count, is_edge, neighbor }

// A full pool spills over a lip. Any other has to rise to the height of its rim's lowest point.
pub type Outlet = lip(cell: Cell) | rim(height: i32)

pub data Pool { cells: List<Cell>, outlet: Outlet }

// Whether water on this cell has somewhere lower to go, or can leave the slope.
pub fn has_way_down(surface: Field, cell: Cell) -> Bool {
  claim result
    == (is_edge(cell) or any side in 0..6 { surface[neighbor(cell, side)] < surface[cell] })

  if is_edge(cell) { return true }
  for side in 0..6 {
    if surface[neighbor(cell, side)] < surface[cell] { return true }
  }

  false
}

// Whether everything that touches `cell` is either in `cells` or at least `height` high.
pub spec fn is_walled(surface: Field, cells: [Cell], cell: Cell, height: i32) -> Bool {
  not is_edge(cell) and every side in 0..6 {
    cells.has(neighbor(cell, side)) or surface[neighbor(cell, side)] >= height
  }
}

// Whether something that's exactly `height` high touches one of the cells.
pub spec fn is_beside(surface: Field, cells: [Cell], height: i32) -> Bool {
  any cell in cells {
    not is_edge(cell) and any side in 0..6 { surface[neighbor(cell, side)] == height }
  }
}

// Whether the cells are all of a piece, since each one touches an earlier one.
pub spec fn is_joined(cells: [Cell]) -> Bool {
  every later in 1..cells.size {
    any earlier in 0..later { grid.touches(cells[earlier], cells[later]) }
  }
}

pub spec fn are_distinct(cells: [Cell]) -> Bool {
  every later in 0..cells.size {
    every earlier in 0..later { cells[earlier] != cells[later] }
  }
}

// Spreads from `start` over all that's level with it, and stops at the nearest lip if there is one.
pub fn survey(surface: Field, start: Cell) -> Pool {
  claim terminates
  claim never panics
  claim result.cells.has(start) and is_joined(result.cells)
  claim every cell in result.cells { surface[cell] == surface[start] }
  claim are_distinct(result.cells)
  claim match result.outlet {
    :lip(lip) => result.cells.has(lip) and has_way_down(surface, lip)
    :rim(height) => height > surface[start]
      and is_beside(surface, result.cells, height)
      and every cell in result.cells { is_walled(surface, result.cells, cell, height) }
  }

  // In a browser, bytes are much quicker to make than Bools, and this runs many times a week.
  var cells: List<Cell> = [start], found = List.filled(cell_count, u8(0))
  var done = 0, lowest = i32.max_value()
  found[start] = 1
  spec var has_bank = false
  while done < cells.size {
    // Nothing beside the cells that are done is lower than `lowest`, unless it's in the pool.
    invariant every at in 0..done { is_walled(surface, cells, cells[at], lowest) }
    invariant every other in 0..cell_count { (found[other] == 1) == cells.has(other) }
    invariant are_distinct(cells)
    invariant if has_bank {
      lowest > surface[start] and is_beside(surface, cells, lowest)
    } else {
      lowest == i32.max_value()
    }

    invariant has_bank or every at in 0..done { cells[at] > 0 and cells.has(cells[at] - 1) }
    decreases cell_count - done

    proof fit_on_the_slope(cells)
    cell = cells[done]
    if has_way_down(surface, cell) { return Pool { cells, outlet: :lip(cell) } }
    for side in 0..6 {
      invariant every at in 0..done { is_walled(surface, cells, cells[at], lowest) }
      invariant every seen in 0..side {
        cells.has(neighbor(cell, seen)) or surface[neighbor(cell, seen)] >= lowest
      }

      invariant are_distinct(cells)
      invariant if has_bank {
        lowest > surface[start] and is_beside(surface, cells, lowest)
      } else {
        lowest == i32.max_value()
      }

      invariant has_bank or every at in 0..done { cells[at] > 0 and cells.has(cells[at] - 1) }
      invariant has_bank or side <= 3 or cells.has(cell - 1)

      next = neighbor(cell, side)
      if surface[next] > surface[start] {
        lowest = min(lowest, surface[next])
        spec has_bank = true
      } else if found[next] != 1 {
        found[next] = 1
        proof fit_on_the_slope(cells)
        cells.push(next)
      }
    }

    done += 1
  }

  // A pool can't reach to the left for ever, so it has a bank.
  proof has_a_leftmost(cells, start)
  Pool { cells, outlet: :rim(lowest) }
}

proof fn fit_on_the_slope(cells: [Cell]) {
  require are_distinct(cells)
  claim cells.size <= cell_count

  pigeonhole_in_range(cells, cell => cell, 0, cell_count)
}

proof fn has_a_leftmost(cells: [Cell], from: Cell) {
  require cells.has(from)
  claim any cell in cells { cell == 0 or not cells.has(cell - 1) }
  decreases from

  if from > 0 and cells.has(from - 1) { has_a_leftmost(cells, from - 1) }
}
