// Decides which piece gets the credit for a rim.
import ./dams { Dam }
import ./grid { Cell }
import ./history { Snapshot, Years }
import ./piece { Kind, Piece }

// A piece on a rim is itself dry, so a pool has reached it once it covers the ground this many
// meters uphill of it.
const pool_reach = 0.6

// A rim is in the overflow of a pool that's in this many rows straight uphill, counting its own.
const overflow_rows = 8

// A rim stands on a piece from year 0, shares its pool with a piece, lies just below another pool,
// or stands alone.
pub type Origin = on(Kind) | beside(Kind) | in_overflow | wild

// The pieces that could get the credit, and the years up to the one that's being told of.
pub data Past { pieces: [Piece], years: Years }

fn Past.now(self) -> read Snapshot { @years[@years.size - 1].value }

pub fn Past.origin_of(self, dam: Dam, last_grew: Int) -> Origin {
  seeds = @pieces.filter(laid => laid.year == 0 and laid.is_under(grid.center(dam.cell)))
  if tallest(seeds, dam.cell) is some(seed) { return :on(seed.kind) }

  causes = @pieces.filter(laid => @could_cause(laid, last_grew))
  if Past { ..self, pieces: causes }.first_reached(dam.nearest) is some(kind) {
    return :beside(kind)
  }

  if is_below_pool(dam.cell, @now()) { :in_overflow } else { :wild }
}

// The last of the later pieces that raised this very cell.
pub fn Past.last_to_raise(self, cell: Cell) -> Piece? {
  then = try @years.last_where(year => year.lifts.has(cell))
  tallest(@pieces.filter(laid => laid.year == then.year), cell)
}

// Where pieces of one year overlap, the credit goes to the one that stands highest, or a twig in a
// tie.
fn tallest(pieces: [Piece], cell: Cell) -> Piece? {
  pieces.max_by(laid => (laid.lift(cell), laid.kind == :twig))
}

// A rim can owe its stone to a later piece only if that gave some ground its height before the rim
// last grew.
fn Past.could_cause(self, laid: Piece, last_grew: Int) -> Bool {
  if laid.year == 0 { return true }
  laid.year < last_grew and @years[laid.year].lifts.any((cell, lift) => laid.lift(cell) == lift)
}

// The kind of piece that the pool over `water` reached first, or a twig in a tie.
fn Past.first_reached(self, water: Cell) -> Kind? {
  kinds = @kinds_reached(water, @now())
  if kinds.size < 2 { return kinds.first() }

  // A pool never shrinks, so it keeps all that it has reached.
  year = @years.partition_point(then => @kinds_reached(water, then.value).is_empty())
  if @kinds_reached(water, @years[year].value) is [only] { return only }

  // This water may have only just joined a pool that had reached one already. So look further back
  // from the part that was deepest the year before.
  is_in_pool = @years[year].value.pools_over([water])
  before = @years[year - 1].value
  var deepest = water
  for cell in 0..grid.cell_count {
    if is_in_pool[cell] and before.depth(cell) > before.depth(deepest) { deepest = cell }
  }

  Past { ..self, years: @years[..year] }.first_reached(deepest) else :twig
}

fn Past.kinds_reached(self, water: Cell, then: Snapshot) -> List<Kind> {
  is_in_pool = then.pools_over([water])
  reached = @pieces.filter(laid => {
    laid.year <= then.year
      and laid.spine().any(part => is_in_pool[grid.cell_at(part.moved(0.0, -pool_reach))])
  })

  Kind.all.filter(kind => reached.any(laid => laid.kind == kind))
}

fn is_below_pool(cell: Cell, now: Snapshot) -> Bool {
  uphill = List.filled_by(
    overflow_rows,
    rows => grid.cell_at(grid.center(cell).moved(0.0, -F64(rows) * grid.row_spacing)),
  )
  uphill.any(
    above => now.depth_cm(above) >= dams.least_depth_cm and now.surface[above] > now.surface[cell]
  )
}
