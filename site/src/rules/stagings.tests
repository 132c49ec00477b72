// Slopes that are set up by hand, for the tests of rims.
import ./credit { Origin }
import ./grid { Cell }
import ./history { Snapshot, Years }
import ./piece { Kind, Piece }
import ./plan { Plan }
import ./rims { Rim, along }
import ./story

pub const line: List<Cell> = List.filled_by(7, step => grid.cell_in(40, 40 + step))
pub const bare_slope = history.grow(Plan(:open), year: 0)[0].value

// Fifty years of a bank, a hollow of two cells, a rim and a drop. The rim gains 1 cm a year until
// year 20, then 2 cm a year until year 30, and then nothing. The hollow fills in year 4.
pub fn staged() -> List<Frozen<Snapshot>> {
  List.filled_by(51, year => {
    rim = 40 + min(year, 20) + 2 * (year - 20).clamp(0, 10)
    var now = Snapshot { ..bare_slope, year }
    for step, centimeters in [200, 150, 35, 30, rim, 20, 10] {
      now.ground[line[step]] = i32(centimeters * 100)
      now.surface[line[step]] =
        i32(100 * (if year >= 4 and 2 <= step <= 3 { rim } else { centimeters }))
    }

    Frozen.of(now)
  })
}

// The staged years, with these pieces landing wherever there's no water.
fn staged_with(pieces: [Piece]) -> List<Frozen<Snapshot>> {
  var lifted = grid.zeros()
  staged().map(year => {
    var now = copy year.value
    landing = pieces.filter(laid => laid.year > 0 and laid.year == now.year)
    for cell in [line[4], line[5], line[6]] {
      lift = piece.joint_lift(landing, cell)
      if lift > 0 { now.lifts[cell] = lift }
      lifted[cell] += lift
      now.ground[cell] += lifted[cell]
      now.surface[cell] += lifted[cell]
    }

    Frozen.of(now)
  })
}

// A piece that raises the staged rim, and reaches no farther than the cell beyond it.
pub fn on_rim(kind: Kind, year: piece.LayingYear) -> Piece {
  Piece { ..Piece(kind, grid.center(line[4])), angle: 90, year }
}

// Centimeters from the staged rim.
pub type Offset = Int where -70 <= it <= 70

pub fn near_rim(kind: Kind, across: Offset, down: Offset, year: piece.LayingYear) -> Piece {
  on_rim(kind, year).moved(F64(across) / 100.0, F64(down) / 100.0)
}

// The one rim that's on the line in the last of `years`.
pub fn only_rim(years: Years, pieces: [Piece] = []) -> Rim {
  [rim] = along(line, pieces, years) else panic("there's one rim")
  rim
}

pub fn staged_story(pieces: [Piece], year: Int) -> Text {
  story.of_rim(only_rim(staged_with(pieces)[..=year], pieces: pieces), year)
}

// A place along a cut, in centimeters. `top` is the height of its water, or else of its ground.
pub data Place { top: Int, water: Int = 0, stone: Int = 1 }

// The step and the depth of each rim among these places, which are the same from either end.
pub fn rims_among(places: [Place], pieces: [Piece] = []) -> List<(Int, Int)> {
  cells = List.filled_by(places.size, step => grid.cell_in(40, 1 + step))
  var start = copy bare_slope, now = Snapshot { ..bare_slope, year: 1 }
  for step, place in places {
    cell = cells[step]
    now.surface[cell] = i32(place.top * 100)
    now.ground[cell] = i32((place.top - place.water) * 100)
    start.ground[cell] = i32((place.top - place.water - place.stone) * 100)
    start.surface[cell] = start.ground[cell]
  }

  years: List<Frozen<Snapshot>> = [Frozen.of(start), Frozen.of(now)]
  found = along(cells, pieces, years)
  expect along(cells.reversed(), pieces, years).map(rim => (rim.cell, rim.depth_cm))
    == found.reversed().map(rim => (rim.cell, rim.depth_cm))
  found.map(rim => (rim.step, rim.depth_cm))
}

pub type Early = Int where 0 <= it <= 5

// A piece by an inlet of a pool. These are the year that it's laid, the last in which the ground
// above it is dry, and the last in which that's cut off from the pool.
pub data Inlet { kind: Kind, laid: Early, dry_until: Early, apart_until: Early }

fn flood(edit now: Snapshot, cell: Cell, centimeters: i32) {
  now.surface[cell] = 90_000
  now.ground[cell] = 90_000 - centimeters * 100
}

// The origin of a rim that grows for seven years at the end of a long pool with these inlets.
pub fn origin_among(inlets: [Inlet], shore_dry_until: Int) -> Origin {
  var pieces = List<Piece>(), years: List<Frozen<Snapshot>> = [Frozen.of(bare_slope)]
  for at, inlet in inlets {
    middle = grid.center(grid.cell_in(38, 5 + at * 8)).moved(0.0, 0.6)
    pieces.push(Piece { ..Piece(inlet.kind, middle), length: 100, year: inlet.laid })
  }

  for year in 1..=7 {
    var now = Snapshot { ..bare_slope, year }
    now.ground[line[4]] = i32(90_000 + year)
    now.surface[line[4]] = now.ground[line[4]]
    for column in 2..43 { flood(edit now, grid.cell_in(40, column), 50) }
    if year > shore_dry_until { flood(edit now, line[3], 10) }
    for at, inlet in inlets {
      if year > inlet.dry_until { flood(edit now, grid.cell_in(38, 5 + at * 8), 10) }
      if year > inlet.apart_until { flood(edit now, grid.cell_in(39, 5 + at * 8), 10) }
      under = grid.cell_at(pieces[at].middle())
      if year == inlet.laid { now.lifts[under] = pieces[at].lift(under) }
    }

    years.push(Frozen.of(now))
  }

  [rim] = along(line[3..], pieces, years) else panic("there's one rim")
  rim.origin
}
