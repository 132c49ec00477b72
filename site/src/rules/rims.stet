// Finds the rims that a cut crosses, and reads how each one formed from its layers.
import ./dams { Dam }
import ./grid { Cell, units_per_cm }
import ./history { Snapshot, Years }
import ./piece { Kind, Piece }

// A rim stands on a piece from year 0, shares its pool with a piece, lies just below another pool,
// or stands alone.
pub type Origin = on(Kind) | beside(Kind) | in_overflow | wild

pub data Rim {
  // How many cells along the cut it is.
  key step: Int,
  cell: Cell,
  origin: Origin,
  // The last of the later pieces that raised this very cell.
  raised_by: Piece?,
  stone_cm: Int,
  // The pool's greatest depth along the cut, and the year since which that place has been wet.
  depth_cm: Int,
  wet_since: Int,
  // The first year of the decade in which the rim grew fastest, which may not be over yet.
  best_decade: Int,
  last_grew: Int,
}

// The rims of the deepest pools along a cut, in order, as they are in the last of `years`.
pub fn along(cells: [Cell], pieces: [Piece], years: Years) -> List<Rim> {
  dams.along(cells, pieces, years).map(dam => read_layers(dam, cells[dam.step], pieces, years))
}

fn read_layers(dam: Dam, cell: Cell, pieces: [Piece], years: Years) -> Rim {
  last = years.size - 1
  heights = stone_heights(cell, years)
  last_grew = heights.partition_point(height => height < heights[last])
  decades = List.filled_by(last.ceil_div(10), decade => decade * 10)
  Rim {
    step: dam.step,
    cell,
    origin: origin(cell, dam.nearest, causes(pieces, years, last_grew), years),
    raised_by: last_to_raise(cell, pieces, years),
    stone_cm: (heights[last] - heights[0]) / units_per_cm,
    depth_cm: years[last].value.depth_cm(dam.deepest),
    wet_since: 1 + (years.find_last_where(year => year.value.depth(dam.deepest) == 0) else 0),
    best_decade: decades.max_by(start => yearly_gain(heights[start..=min(start + 10, last)]))
      else 0,
    last_grew,
  }
}

// A cell's height in each year, without the later pieces, since those aren't stone.
fn stone_heights(cell: Cell, years: Years) -> List<Int> {
  var lifted = 0
  years.map(year => {
    lifted += year.lifts.get(cell) else 0
    Int(year.ground[cell]) - lifted
  })
}

// Where pieces of one year overlap, only the tallest adds anything.
fn has_raised(laid: Piece, cell: Cell, now: Snapshot) -> Bool {
  lift = now.lifts.get(cell) else return false
  laid.year == now.year and laid.lift(cell) == lift
}

// The piece that stands highest on a cell, or a twig in a tie.
fn tallest(pieces: [Piece], cell: Cell) -> Piece? {
  pieces.max_by(laid => (laid.lift(cell), laid.kind == :twig))
}

fn last_to_raise(cell: Cell, pieces: [Piece], years: Years) -> Piece? {
  for year in reverse years {
    landed = pieces.filter(laid => has_raised(laid, cell, year.value))
    if tallest(landed, cell) is some(found) { return found }
  }

  none
}

// The pieces that a rim could owe its stone to. A later one has to have raised some ground before
// the rim last grew.
fn causes(pieces: [Piece], years: Years, last_grew: Int) -> List<Piece> {
  pieces.filter(laid => {
    if laid.year == 0 { return true }
    if laid.year >= last_grew { return false }
    then = years[laid.year].value
    then.lifts.any((cell, _) => has_raised(laid, cell, then))
  })
}

fn yearly_gain(heights: [Int]) -> F64 {
  span = heights.size - 1
  F64(heights[span] - heights[0]) / F64(span)
}

fn origin(cell: Cell, water: Cell, pieces: [Piece], years: Years) -> Origin {
  seeds = pieces.filter(laid => laid.year == 0 and laid.is_under(grid.center(cell)))
  if tallest(seeds, cell) is some(seed) { return :on(seed.kind) }
  if first_reached(water, pieces, years) is some(kind) { return :beside(kind) }

  now = years[years.size - 1].value
  uphill = List.filled_by(
    8,
    rows => grid.cell_at(grid.center(cell).moved(0.0, -F64(rows) * grid.row_spacing)),
  )
  is_below_pool = uphill.any(
    above => now.depth_cm(above) >= dams.least_depth_cm and now.surface[above] > now.surface[cell]
  )
  if is_below_pool { :in_overflow } else { :wild }
}

// The kind of piece that the pool over `water` reached first, or a twig in a tie.
fn first_reached(water: Cell, pieces: [Piece], years: Years) -> Kind? {
  kinds = kinds_reached(water, pieces, years[years.size - 1].value)
  if kinds.size < 2 { return kinds.first() }

  // A pool never shrinks, so it keeps all that it has reached.
  year = years.partition_point(then => kinds_reached(water, pieces, then.value).is_empty())
  if kinds_reached(water, pieces, years[year].value) is [only] { return only }

  // This water may have only just joined a pool that had reached one already. So look further back
  // from the part that was deepest the year before.
  is_in_pool = years[year].value.pools_over([water])
  before = years[year - 1].value
  var deepest = water
  for cell in 0..grid.cell_count {
    if is_in_pool[cell] and before.depth(cell) > before.depth(deepest) { deepest = cell }
  }

  first_reached(deepest, pieces, years[..year]) else :twig
}

// A piece on the rim is itself dry, so this looks for the pool just uphill of it.
fn kinds_reached(water: Cell, pieces: [Piece], now: Snapshot) -> List<Kind> {
  is_in_pool = now.pools_over([water])
  reached = pieces.filter(laid => {
    laid.year <= now.year
      and laid.spine().any(part => is_in_pool[grid.cell_at(part.moved(0.0, -0.6))])
  })

  Kind.all.filter(kind => reached.any(laid => laid.kind == kind))
}

pub fn Rim.story(self, year: Int) -> Text {
  var sentences = List<Text>()
  if @stone_cm > 0 and (@origin is :on(_) or @raised_by is none) {
    sentences.push(opening(@origin))
  }

  if @raised_by is some(laid) {
    sentences.push("A {laid.kind.name} raised it in year {laid.year}.")
  }

  sentences.push(
    if @stone_cm == 0 {
      "It has hardly any stone yet."
    } else {
      "It has {@stone_cm} cm of stone, laid fastest in years {@best_decade} to {min(@best_decade + 10, year)}."
    }
  )

  sentences.push(
    "It holds {@depth_cm} cm of water now. Water has stood there since year {@wet_since}."
  )
  if @stone_cm > 0 and year - @last_grew > 10 {
    sentences.push("It last grew in year {@last_grew}.")
  }

  sentences.join(" ")
}

fn opening(start: Origin) -> Text {
  match start {
    :on(kind) => "Grew on a {kind.name}."
    :beside(kind) => "Grew where a {kind.name}'s pool spilled."
    :in_overflow => "Grew in the overflow of the pool above."
    :wild => "Rose by itself in quick water."
  }
}
