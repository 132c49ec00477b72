// What's drawn over the slope to guide the person: the rings, the pieces and the cut.
import browser
import ../rules/baths { Bath }
import ../rules/cut { Cut }
import ../rules/grid { Field }
import ../rules/history { Years }
import ../rules/piece { Piece }
import ../rules/point { ease }
import ../rules/rims { Rim }
import ./camera { Spot, on_surface }
import ./figure
import ./strokes { Pen, draw_badge, fill_oval, outline, stroke }

const amber = "#ffb547"
const glow = "#fff2bdb0"
const mint = "#8ff0c0"

pub fn draw_ring(pen: Pen, surface: Field, bath: Bath) {
  middle = on_surface(surface, bath.point)
  color = if bath.is_deep_enough { mint } else { amber }
  fill_oval(pen, middle, 21.0, 11.0, "#ffffff22")
  stroke(pen, "#14232a88", 5.0)
  stroke(pen, color, 3.0)
  draw_badge(pen, middle.moved(25.0, -15.0), bath.letter, color, 11.0)
  if bath.is_deep_enough { draw_bather(pen, middle) }
}

// Someone up to the shoulders, with a folded towel on their head.
fn draw_bather(pen: Pen, middle: Spot) {
  fill_oval(pen, middle.moved(0.0, 2.0), 12.0, 4.5, "#ffffff66")
  fill_oval(pen, middle, 8.5, 3.6, "#c98a62")
  fill_oval(pen, middle.moved(0.0, -7.5), 5.2, 5.2, "#33241f")
  fill_oval(pen, middle.moved(0.0, -5.6), 4.0, 4.2, "#dca078")
  fill_oval(pen, middle.moved(0.5, -12.4), 4.8, 1.9, "#ffffff")
}

// `since` runs from the piece's own year, in which it's seen even on a pool. It fades as stone or
// water covers it, going by the part nearest to its middle that landed on dry ground.
pub fn draw_laid(pen: Pen, since: Years, laid: Piece) {
  (then, now) = (since[0].value, since[since.size - 1].value)
  dry_parts = laid.spine().filter(part => then.depth(grid.cell_at(part)) == 0)
  cell = grid.cell_at(dry_parts.min_by(part => part.distance_to(laid.middle())) else laid.middle())
  stacked = since[1..].sum(year => year.lifts.get(cell) else 0)
  cover = if since.size == 1 { 0 } else { now.surface[cell] - stacked - then.ground[cell] }
  pen.global_alpha = 1.0 - ease(grid.meters(i32(cover)), 0.0, 0.06)
  draw_piece(pen, then.surface, laid)
  pen.global_alpha = 1.0
}

// The glow behind the piece that's selected.
pub fn draw_halo(pen: Pen, ground: Field, laid: Piece) {
  spots = figure.spots_of(ground, laid)
  if laid.kind == :pebble {
    return fill_oval(pen, spots[0].moved(1.0, 8.0), 25.0, 21.0, glow)
  }

  outline(pen, spots)
  stroke(pen, glow, 18.0)
}

fn draw_piece(pen: Pen, ground: Field, laid: Piece) {
  for shape in figure.shapes_of(ground, laid) {
    match shape {
      :oval(middle, wide, high, color) => fill_oval(pen, middle, wide, high, color)
      :line(spots, thickness, color) => {
        outline(pen, spots)
        stroke(pen, color, thickness)
      }
    }
  }
}

// A dashed line that lies on the surface, with the number of each rim that it crosses. The knob is
// at the end that's on the left in the drawing of the layers.
pub fn draw_cut(pen: Pen, surface: Field, line: Cut, crossed: [Rim]) {
  spots = List.filled_by(121, step => on_surface(surface, line.at(F64(step) / 120.0)))
  outline(pen, spots)
  pen.set_line_dash([5.0, 7.0])
  stroke(pen, "#14232a99", 4.0)
  stroke(pen, "#ffffff", 1.8)
  pen.set_line_dash(List<F64>())
  draw_badge(pen, spots[0], "", "#ffffff", 4.0)
  for index, rim in crossed {
    crest = on_surface(surface, grid.center(rim.cell))
    draw_badge(pen, crest.moved(0.0, 10.0), "{index + 1}", "#ffffff", 9.0)
  }
}
