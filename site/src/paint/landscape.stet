// Paints the slope pixel by pixel. It works from the foot to the top, a thin strip at a time, and
// each strip fills only the pixels that nearer ones have left showing. This module runs as Wasm.
import ../rules/grid { Field }
import ../rules/history { Snapshot }
import ../rules/noise
import ../rules/point { ease }
import ./camera
import ./color { Color, rgb }
import ./relief { Patch, Sheet, columns, rows }

pub unique type Painter { sheet: Sheet }

export fn new_painter() -> Painter { Painter { sheet: Sheet() } }

pub fn height_for(width: Int) -> Int {
  (F64(width) * camera.height / camera.width).round().to_int_clamped(1, 9999)
}

// Returns red, green, blue and opacity for each pixel. `seeded` is the ground without its stone.
export fn paint(painter: Painter, seeded: Field, now: Snapshot, width: u16) -> List<u8> {
  patches = painter.sheet.patches(seeded, now)
  height = height_for(width)
  var picture = Picture {
    width,
    height,
    pixels: List.filled(Int(width) * height * 4, u8(0)),
    skyline: List.filled(width, height),
  }

  for strip in reverse 0..=height {
    share = F64(strip) / F64(height)
    picture.add_strip(strip_at(patches, share), share * grid.length, is_foot: strip == height)
  }

  take picture.pixels
}

// The patches along a line across the slope, `share` of the way down it.
fn strip_at(patches: [Patch], share: F64) -> List<Patch> {
  exact = share * F64(rows - 1)
  row = exact.to_int_clamped(0, rows - 2)
  List.filled_by(columns, column => {
    patches[row * columns + column].toward(patches[(row + 1) * columns + column], exact - F64(row))
  })
}

// `skyline` has the highest pixel that's been painted in each column.
type Picture { width: Int, height: Int, pixels: List<u8>, skyline: List<Int> }

fn Picture.add_strip(edit self, strip: [Patch], y: F64, is_foot: Bool = false) {
  zoom = camera.scale(y)
  density = F64(@width) / camera.width
  span = grid.width * zoom * density
  left = (F64(@width) - span) / 2.0
  for x in left.ceil().to_int_clamped(0, @width)..(left + span).to_int_clamped(0, @width) {
    exact = (F64(x) - left) / span * F64(columns - 1)
    column = exact.to_int_clamped(0, columns - 2)
    patch = strip[column].toward(strip[column + 1], exact - F64(column))
    top = (camera.line_of(patch.height, zoom) * density).to_int_clamped(0, @height)
    if top >= @skyline[x] { continue }

    shown = patch.color()
    for line in top..@skyline[x] {
      @set(
        x,
        line,
        if is_foot { soil(shown, F64(x) / density, F64(line - top) / density) } else { shown },
      )
    }

    @skyline[x] = top
  }
}

// The cut face at the slope's foot, `below` its edge in the picture's units.
fn soil(edge: Color, x: F64, below: F64) -> Color {
  bands = noise.bumps(x / 90.0, below / 5.0) + 0.4 * noise.bumps(x / 4.0, below / 2.0)
  earth = rgb(104.0, 78.0, 58.0).toward(rgb(46.0, 40.0, 40.0), ease(below, 0.0, 70.0))
  edge.scaled(0.7).toward(earth.scaled(1.0 + 0.08 * bands), ease(below + 2.0 * bands, 2.0, 7.0))
}

fn Picture.set(edit self, x: Int, y: Int, shown: Color) {
  at = (y * @width + x) * 4
  @pixels[at] = u8(shown.red.to_int_clamped(0, 255))
  @pixels[at + 1] = u8(shown.green.to_int_clamped(0, 255))
  @pixels[at + 2] = u8(shown.blue.to_int_clamped(0, 255))
  @pixels[at + 3] = 255
}
