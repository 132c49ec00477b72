// Finds the dams that a cut crosses, and tells them from banks.
import ./grid { Cell }
import ./history { Snapshot, Years }
import ./piece { Piece }

const most_dams = 4

// Anything shallower is a puddle.
pub const least_depth_cm = 5

// A cut zigzags from cell to cell, so where it crosses a rim at a slant, it can dip back into the
// pool for one cell. That would pass for a bank, so a top of up to this many cells is always a dam.
const narrow_top = 3

// A rim's cell, which is `step` cells along the cut, and the nearest and the deepest of its pool's.
pub data Dam { step: Int, cell: Cell, nearest: Cell, deepest: Cell }

// The dams of the deepest pools along a cut, in order, as they are in the last of `years`.
pub fn along(cells: [Cell], pieces: [Piece], years: Years) -> List<Dam> {
  now = years[years.size - 1].value
  var dams = List<Dam>()
  for step in 0..cells.size {
    if dam_at(cells, step, pieces, years) is some(dam) { dams.push(dam) }
  }

  dams.sort_by(dam => -now.depth(dam.deepest))
  dams.truncate(min(dams.size, most_dams))
  dams.sort_by(dam => dam.step)
  dams
}

// A rim is dry, has a pool on one side, and begins a dam's top, which ends where the cut falls
// below that pool's level.
fn dam_at(cells: [Cell], step: Int, pieces: [Piece], years: Years) -> Dam? {
  now = years[years.size - 1].value
  if now.depth(cells[step]) > 0 { return none }
  sides: List<List<Cell>> = [cells[..step].reversed(), cells[step + 1..]]
  for at, behind in sides {
    pool = behind[..behind.find_where(cell => now.depth(cell) == 0) else behind.size]
    deepest = pool.max_by(cell => now.depth(cell)) else continue
    if now.depth_cm(deepest) < least_depth_cm { continue }
    ahead = [cells[step]] + sides[1 - at]
    width = ahead.find_where(cell => now.surface[cell] < now.surface[deepest]) else continue
    if width <= narrow_top or not is_bank(ahead[..width], pieces, years) {
      return Dam { step, cell: cells[step], nearest: pool[0], deepest }
    }
  }

  none
}

// A bank leads to another pool or to bare hillside, where a dam is stone or pieces all the way.
fn is_bank(top: [Cell], pieces: [Piece], years: Years) -> Bool {
  now = years[years.size - 1].value
  seeds = pieces.filter(laid => laid.year == 0)
  top.any(cell => now.depth_cm(cell) >= least_depth_cm)
    or top.any(
      cell => now.ground[cell] == years[0].ground[cell] and piece.joint_lift(seeds, cell) == 0
    )
}
