// Turns a year's cells into a finer, smoother sheet of lit and colored patches.
import ../rules/grid { Cell, Field, cell_count }
import ../rules/history { Snapshot }
import ../rules/noise { bumps }
import ../rules/point { Point, ease, mix }
import ./blend { Blend }
import ./color { Color, rgb }

const patches_a_cell = 4
pub const columns = grid.short_row * patches_a_cell + 1
pub const rows = (grid.row_count - 1) * patches_a_cell + 1
const patch_width = grid.cell_spacing / F64(patches_a_cell)
const patch_length = grid.row_spacing / F64(patches_a_cell)

const fresh_stone = rgb(253.0, 249.0, 240.0)
const old_stone = rgb(222.0, 214.0, 198.0)
const ochre = rgb(226.0, 160.0, 88.0)
const stream = rgb(150.0, 216.0, 232.0)
const shallows = rgb(178.0, 236.0, 232.0)
const turquoise = rgb(58.0, 196.0, 208.0)
const deeps = rgb(12.0, 122.0, 172.0)
const stale_water = rgb(104.0, 156.0, 118.0)
const sunlight = rgb(258.0, 257.0, 254.0)
const skylight = rgb(134.0, 142.0, 170.0)

// A patch is under water where `wetness` is over a half. Keeping both of its colors lets the
// shoreline be drawn more sharply than the patches are.
pub data Patch { height: F64, wetness: F64, land: Color, water: Color }

pub fn Patch.toward(self, other: Patch, share: F64) -> Patch {
  Patch {
    height: mix(@height, other.height, share),
    wetness: mix(@wetness, other.wetness, share),
    land: @land.toward(other.land, share),
    water: @water.toward(other.water, share),
  }
}

pub fn Patch.color(self) -> Color { @land.toward(@water, ease(@wetness, 0.5, 0.6)) }

// What never changes about a patch. `fluting` runs in streaks down the slope, from -1 to 1.
type Footing { blend: Blend, turf: Color, fluting: F64 }

pub type Sheet { footings: List<Footing> }

pub fn Sheet.new() -> Sheet {
  Sheet {
    footings: List.filled_by(columns * rows, at => {
      footing(F64(at % columns) * patch_width, F64(at / columns) * patch_length)
    }),
  }
}

fn footing(x: F64, y: F64) -> Footing {
  // A wobble of less than half a cell hides the honeycomb's straight lines.
  wobble = 0.11 * ease(min(y, grid.length - y), 0.0, 1.0)
  place =
    Point { x, y }.moved(wobble * bumps(x * 1.6, y * 1.6), wobble * bumps(x * 1.9 + 40.0, y * 1.4))
  meadow =
    0.6 * bumps(x / 2.6, y / 2.0) + 0.3 * bumps(x * 1.3, y * 1.3) + 0.2 * bumps(x * 4.0, y * 4.0)
  turf = rgb(98.0, 116.0, 76.0).toward(rgb(160.0, 144.0, 96.0), ease(meadow, -0.8, 0.9))
  Footing {
    blend: Blend(place),
    turf: turf.scaled(1.0 + 0.06 * bumps(x * 11.0, y * 9.0)),
    fluting: 0.6 * bumps(x * 7.0, y * 0.9) + 0.4 * bumps(x * 1.7, y * 0.5),
  }
}

// Spreads a value from the cells over the patches, and rounds off its corners.
fn Sheet.spread(self, value: fn(Cell) -> F64) -> List<F64> {
  values = List.filled_by(cell_count, cell => value(cell))
  var spread = @footings.map(under => under.blend.of(cell => values[cell]))
  for stride in [1, columns] {
    sharp = copy spread
    for row in 1..rows - 1 {
      for at in row * columns + 1..(row + 1) * columns - 1 {
        spread[at] = (sharp[at - stride] + sharp[at] + sharp[at + stride]) / 3.0
      }
    }
  }

  spread
}

pub fn Sheet.patches(self, seeded: Field, now: Snapshot) -> List<Patch> {
  heights = @spread(cell => grid.meters(now.surface[cell]))
  wetness = @spread(cell => wetness_of(now.depth(cell)))
  depths = @spread(cell => grid.meters(now.depth(cell)))
  crusts = @spread(cell => min(grid.meters(now.ground[cell] - seeded[cell]) / 0.14, 1.0).sqrt())
  flows = @spread(cell => (F64(now.flow[cell]) / 255.0).sqrt())
  ages = @spread(cell => ease(F64(now.idle_years[cell]), 6.0, 30.0))

  var shadow = 0.0
  List.filled_by(columns * rows, at => {
    // The sun is on the left, so each row's shadows are cast from one patch to the next.
    shadow = if at % columns == 0 {
      heights[at]
    } else {
      max(shadow - patch_width * 0.55, heights[at])
    }

    shade = ease(shadow - heights[at], 0.0, 0.12)
    tilt = tilt_at(heights, at)
    cover = Cover { crust: crusts[at], flow: flows[at], age: ages[at] }
    Patch {
      height: heights[at],
      wetness: wetness[at],
      land: land_color(@footings[at], heights[at], cover, tilt).under(light(tilt, shade)),
      water: water_color(depths[at], ages[at]).scaled(1.0 - 0.14 * shade),
    }
  })
}

// Any water at all is over a half, and deeper water pushes the shore out toward its rim.
fn wetness_of(depth: i32) -> F64 {
  if depth == 0 { 0.0 } else { 0.6 + 0.25 * ease(grid.meters(depth), 0.0, 0.03) }
}

// How many meters the surface rises for each meter to the right, and each meter downhill.
type Tilt { across: F64, down: F64 }

fn tilt_at(heights: [F64], at: Int) -> Tilt {
  inner = (at / columns).clamp(2, rows - 3) * columns + (at % columns).clamp(4, columns - 5)
  Tilt {
    across: (heights[inner + 1] - heights[inner - 1]) / (2.0 * patch_width),
    down: (heights[inner + columns] - heights[inner - columns]) / (2.0 * patch_length),
  }
}

fn Tilt.squared(self) -> F64 { @across * @across + @down * @down }

fn light(tilt: Tilt, shade: F64) -> Color {
  facing = (0.84 + 0.55 * tilt.across + 0.22 * max(tilt.down, -0.9)) / (1.0 + tilt.squared()).sqrt()
  skylight.toward(sunlight, (0.16 + facing).clamp(0.0, 1.0) * (1.0 - 0.4 * shade))
}

// How much stone covers a patch, how much water runs over it, and how long it has been dry. Each
// runs from 0 to 1.
type Cover { crust: F64, flow: F64, age: F64 }

fn land_color(under: Footing, height: F64, cover: Cover, tilt: Tilt) -> Color {
  steepness = ease(tilt.squared(), 0.1, 1.6)
  stain =
    0.7 * (1.0 - cover.crust).powi(3) + (0.08 + 0.4 * steepness) * ease(under.fluting, -0.6, 0.8)
  stone = fresh_stone.toward(old_stone, cover.age).toward(ochre, stain)

  // Faint contour lines on the turf show which way the bare slope leans.
  turf =
    under.turf.scaled(0.91 + 0.09 * ease(((height * 4.0).floor_mod(1.0) - 0.5).abs(), 0.0, 0.1))
  dry = turf.toward(stone, ease(cover.crust + 0.06 * under.fluting, 0.07, 0.2))
  dry.toward(stream, ease(cover.flow, 0.05 + 0.1 * cover.crust, 0.55 + 0.4 * cover.crust) * 0.85)
}

fn water_color(depth: F64, age: F64) -> Color {
  clear = shallows.toward(turquoise, ease(depth, -0.08, 0.3)).toward(deeps, ease(depth, 0.05, 1.7))
  clear.toward(stale_water, 0.8 * age)
}
