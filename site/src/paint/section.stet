// Draws the face of a cut: the bedrock, what was laid on it, a layer for each decade, and water.
import browser
import ../rules/grid { Cell, Field }
import ../rules/history { Snapshot, Years }
import ../rules/piece { Kind, Piece }
import ../rules/rims { Rim }
import ./camera { Spot }
import ./color { Color, rgb }
import ./strokes { Pen, draw_badge, outline, stroke }

pub const width = 400.0
pub const height = 190.0

// Fits a cut into the picture. `bottom` and `top` are heights in meters.
pub type Frame { cells: List<Cell>, bottom: F64, top: F64 }

pub fn Frame.new(cells: [Cell], bedrock: Field, now: Snapshot) -> Frame {
  lowest = cells.map(cell => bedrock[cell]).min() else 0
  highest = cells.map(cell => now.surface[cell]).max() else 0
  span = max(grid.meters(highest - lowest), 0.8)
  Frame { cells, bottom: grid.meters(lowest) - 0.06 * span, top: grid.meters(lowest) + 1.2 * span }
}

// Where something of this height is drawn, `step` cells along the cut.
pub fn Frame.spot(self, step: Int, level: i32) -> Spot {
  Spot {
    x: width * F64(step) / F64(@cells.size - 1),
    y: height * (@top - grid.meters(level)) / (@top - @bottom),
  }
}

// Everything is filled down to the bottom of the picture, so the newest layer is drawn first.
pub fn draw_layers(pen: Pen, frame: Frame, bedrock: Field, pieces: [Piece], years: Years) {
  last = years.size - 1
  draw_water(pen, frame, years[last].value)
  for decade in reverse 0..last.ceil_div(10) {
    ground = years[min(decade * 10 + 10, last)].ground
    fill_below(pen, frame, layer_color(decade).css(), cell => ground[cell])
  }

  for laid in pieces {
    if 0 < laid.year <= last { draw_later(pen, frame, years[laid.year].value, laid) }
  }

  for laid in pieces.filter(other => other.year == 0) {
    fill_below(pen, frame, piece_color(laid.kind), cell => bedrock[cell] + laid.lift(cell))
  }

  fill_below(pen, frame, "#3d3a36", cell => bedrock[cell])
}

// A later piece lies on the stone of its own year, wherever that held no water.
fn draw_later(pen: Pen, frame: Frame, then: Snapshot, laid: Piece) {
  var bottom = List<Spot>(), top = List<Spot>()
  for step, cell in frame.cells {
    lift = then.lifts.get(cell) else 0
    bed = then.ground[cell] - lift
    bottom.push(frame.spot(step, bed))
    top.push(frame.spot(step, if lift > 0 { bed + laid.lift(cell) } else { bed }))
  }

  outline(pen, top + bottom.reversed())
  pen.fill_style = piece_color(laid.kind)
  pen.fill()
}

pub table piece_color(kind: Kind) -> Literal {
  :twig   => "#7a3410"
  :pebble => "#858c94"
}

// Each century has its own color, and every other decade is a little darker.
fn layer_color(decade: Int) -> Color {
  century = match decade / 10 {
    0 => rgb(214.0, 142.0, 84.0)
    1 => rgb(236.0, 200.0, 140.0)
    else => rgb(252.0, 247.0, 234.0)
  }

  century.scaled(if decade % 2 == 0 { 0.87 } else { 1.0 })
}

fn fill_below(pen: Pen, frame: Frame, color: Str, level: fn(Cell) -> i32) {
  outline(pen, List.filled_by(frame.cells.size, step => frame.spot(step, level(frame.cells[step]))))
  pen.line_to(width, height)
  pen.line_to(0, height)
  pen.fill_style = color
  pen.fill()
}

// Each wet cell's water reaches to its neighbors, where the stone that's drawn next trims it.
fn draw_water(pen: Pen, frame: Frame, now: Snapshot) {
  pen.begin_path()
  for step, cell in frame.cells {
    if now.depth(cell) == 0 { continue }
    (left, right) =
      (frame.spot(step - 1, now.surface[cell]), frame.spot(step + 1, now.surface[cell]))
    pen.rect(left.x, left.y, right.x - left.x, height)
  }

  pen.fill_style = "#3ac4d0"
  pen.fill()
}

pub fn draw_rim_numbers(pen: Pen, frame: Frame, ground: Field, found: [Rim]) {
  for index, rim in found {
    crest = frame.spot(rim.step, ground[rim.cell])
    draw_badge(pen, crest.moved(0.0, -11.0), "{index + 1}", "#ffffff", 8.0)
  }
}

// Heights and lengths have different scales, so each gets a ruler. `meters` is the cut's length.
pub fn draw_rulers(pen: Pen, frame: Frame, meters: F64) {
  corner = Spot { x: 10.0, y: height - 9.0 }
  up = corner.moved(0.0, -0.5 * height / (frame.top - frame.bottom))
  right = corner.moved(width / meters, 0.0)
  outline(pen, [up, corner, right])
  stroke(pen, strokes.ink, 3.0)
  stroke(pen, "#ffffff", 1.0)
  pen.font = "10px system-ui, sans-serif"
  pen.text_align = :left
  pen.text_baseline = :middle
  pen.fill_style = "#ffffff"
  pen.stroke_style = strokes.ink
  pen.line_width = 3
  for (label, end) in [("50 cm", up), ("1 m", right)] {
    pen.stroke_text(label, end.x + 5.0, end.y)
    pen.fill_text(label, end.x + 5.0, end.y)
  }
}
