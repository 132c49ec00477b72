// The trees, the spring and its steam. None of this has any effect on the water.
import browser
import ../rules/grid { Field }
import ../rules/history { Snapshot }
import ../rules/noise { fraction }
import ../rules/point { Point, ease }
import ./camera { Spot, on_surface }
import ./color { rgb }
import ./strokes { Pen, fill_oval, outline, stroke }

type Tree { place: Point, size: F64 }

// Pines stand along the top of the bank, and thin out down each side. The farthest come first.
const trees: List<Tree> = List.filled_by(84, plant).sorted_by(tree => tree.place.y)

fn plant(seed: Int) -> Tree {
  size = 22.0 + 22.0 * fraction(seed, 1)
  if seed < 44 {
    return Tree {
      place: Point { x: 0.3 + 23.4 * fraction(seed, 2), y: 0.1 + 0.5 * fraction(seed, 3) },
      size,
    }
  }

  y = 0.8 + 14.0 * fraction(seed, 4) * fraction(seed, 4)
  inset = 0.35 + (16.0 - y) * 0.2 * fraction(seed, 5) * fraction(seed, 6)
  Tree {
    place: Point { x: if seed % 2 == 0 { inset } else { grid.width - inset }, y },
    size: size + y,
  }
}

// A tree turns to a pale snag once the mineral water has reached it.
pub fn draw_trees(pen: Pen, seeded: Field, now: Snapshot) {
  for tree in trees {
    cell = grid.cell_at(tree.place)
    bleach = ease(grid.meters(now.surface[cell] - seeded[cell]), 0.0, 0.02)
    needles = rgb(58.0, 96.0, 70.0).toward(rgb(186.0, 176.0, 160.0), bleach)
    foot = on_surface(now.surface, tree.place)
    fill_oval(
      pen,
      foot.moved(tree.size * 0.22, 0.0),
      tree.size * 0.36,
      tree.size * 0.1,
      "#10201830",
    )
    outline(pen, [foot, foot.moved(0.0, -tree.size * 0.3)])
    stroke(pen, "#3d2c20", 2.2)
    draw_boughs(pen, foot, tree.size, -1.0, needles.css())
    draw_boughs(pen, foot, tree.size, 1.0, needles.scaled(0.66).css())
  }
}

const bough_tips = [
  (0.0, 1.0), (0.15, 0.66), (0.08, 0.66), (0.22, 0.38), (0.13, 0.38), (0.28, 0.14), (-0.01, 0.1),
]

// One half of a pine. `side` is -1 for the left and 1 for the right.
fn draw_boughs(pen: Pen, foot: Spot, size: F64, side: F64, color: Str) {
  outline(pen, bough_tips.map(((out, up)) => foot.moved(side * out * size, -up * size)))
  pen.fill_style = color
  pen.fill()
}

// Waves well up from the spring, which shows as a dark eye even when a pool has drowned it.
pub fn draw_spring(pen: Pen, eye: Spot, seconds: F64) {
  fill_oval(pen, eye, 16.0, 8.0, "#3ac4d0")
  fill_oval(pen, eye, 9.0, 4.2, "#0d6f9f")
  for wave in 0..3 {
    age = (seconds * 0.35 + F64(wave) / 3.0).floor_mod(1.0)
    fill_oval(pen, eye, 3.0 + 15.0 * age, 1.5 + 7.5 * age, "transparent")
    stroke(pen, "rgb(255 255 255 / {0.8 * (1.0 - age)})", 1.0)
  }

  for puff in 0..6 { draw_steam(pen, eye, seconds * 0.16 + F64(puff) / 6.0) }
}

// Deep pools steam for as long as the spring feeds them.
pub fn draw_pool_steam(pen: Pen, now: Snapshot, seconds: F64) {
  for cell in 0..grid.cell_count by 37 {
    if now.depth_cm(cell) < 25 or now.idle_years[cell] > 3 { continue }
    draw_steam(pen, on_surface(now.surface, grid.center(cell)), seconds * 0.1 + fraction(cell, 7))
  }
}

// A puff rises, spreads and fades each time that `phase` goes up by 1.
fn draw_steam(pen: Pen, source: Spot, phase: F64) {
  age = phase.floor_mod(1.0)
  middle = source.moved(24.0 * age * age, -52.0 * age)
  radius = 16.0 + 30.0 * age
  mist = pen.create_radial_gradient(middle.x, middle.y, 0, middle.x, middle.y, radius)
  mist.add_color_stop(0, "rgb(255 255 255 / {0.55 * age * (1.0 - age)})")
  mist.add_color_stop(1, "rgb(255 255 255 / 0)")
  pen.fill_style = mist
  pen.fill_rect(middle.x - radius, middle.y - radius, radius * 2.0, radius * 2.0)
}
