// Runs a plan through its three centuries, and takes a snapshot of each year.
import ./grid { Cell, Field, cell_count, neighbor }
import ./plan { Plan }
import ./sites
import ./slope { Inlets, Slope }

pub const last_year = 300

pub type Year = Int where 0 <= it <= last_year

pub data Snapshot {
  year: Int,
  ground: Field,
  surface: Field,
  // How often water has run over each cell lately, in eighths of a time a year.
  flow: List<u8>,
  // The years since the spring's water last ran over each cell, or came into its pool.
  idle_years: List<u8>,
  // For each marked spot, in how many of this year's weeks the spring's water reached its pool.
  weeks_fed: List<Int>,
  entered: Int = 0,
  pooled: Int = 0,
  left: Int = 0,
}

// Every year so far, from year 0.
pub type Years = [Frozen<Snapshot>]

pub fn Snapshot.depth(self, cell: Cell) -> i32 { @surface[cell] - @ground[cell] }

pub fn Snapshot.depth_cm(self, cell: Cell) -> Int { Int(@depth(cell)) / grid.units_per_cm }

// For each cell, whether it's under the same pool as any of `starts`.
pub fn Snapshot.pools_over(self, starts: [Cell]) -> List<Bool> {
  var is_in_pool = List.filled(cell_count, false), waiting: List<Cell> = starts
  while waiting.pop() is some(cell) {
    if is_in_pool[cell] or @depth(cell) == 0 { continue }
    is_in_pool[cell] = true
    for side in 0..6 { waiting.push(neighbor(cell, side)) }
  }

  is_in_pool
}

pub type Run { slope: Slope, marks: List<Cell>, pub readonly latest: Frozen<Snapshot> }

pub fn Run.new(laid: Plan) -> Run {
  ground = laid.ground()
  start = Slope(ground, grid.cell_at(sites.spring(laid.site)))
  marks = sites.marks(laid.site).map(mark => grid.cell_at(mark.point))

  // Year 0 shows where the first year's water will run, so that a twig can be laid in its way.
  var trial = copy start
  trial.pass_year()
  first = Snapshot {
    year: 0,
    ground,
    surface: ground,
    flow: trial.runs.map(eighths),
    idle_years: List.filled(cell_count, u8(0)),
    weeks_fed: marks.map(_ => 0),
  }

  Run { slope: start, marks, latest: Frozen.of(first) }
}

pub fn Run.pass_year(edit self) {
  weeks = @slope.pass_year()
  land = @slope.land
  var next = Snapshot {
    year: @latest.year + 1,
    ground: land.ground,
    surface: land.surface,
    flow: List.filled_by(cell_count, cell => {
      u8((Int(@latest.flow[cell]) * 3 + eighths(@slope.runs[cell])) / 4)
    }),
    idle_years: [],
    weeks_fed: [],
    entered: @slope.entered,
    pooled: land.count_pooled(),
    left: @slope.left,
  }

  is_fed = next.pools_over(weeks.flat_map(inlets => inlets))
  next.idle_years = List.filled_by(cell_count, cell => {
    if is_fed[cell] or @slope.runs[cell] > 0 {
      u8(0)
    } else {
      min(@latest.idle_years[cell], 254) + 1
    }
  })

  next.weeks_fed = @marks.map(mark => count_fed(weeks, next.pools_over([mark])))
  @latest = Frozen.of(next)
}

fn eighths(runs: i32) -> u8 { u8(min(Int(runs) * 8, 255)) }

fn count_fed(weeks: [Inlets], is_in_pool: [Bool]) -> Int {
  weeks.count(inlets => inlets.any(cell => is_in_pool[cell]))
}
