// Glints that slide downhill wherever water has been running, and streams that pour off each fall.
import browser
import ../rules/grid
import ../rules/history { Snapshot }
import ../rules/noise { fraction }
import ../rules/slope
import ./camera { Spot }
import ./strokes { Pen, stroke }

// The way from one cell down to the next. `lag` keeps neighbors from moving in step.
pub type Ripple { from: Spot, to: Spot, lag: F64, is_fall: Bool }

const least_fall = 14 * grid.units_per_cm

// The more water runs over a cell, the likelier it is to have a ripple.
pub fn find(now: Snapshot) -> List<Ripple> {
  var found = List<Ripple>()
  for cell in 0..grid.cell_count {
    if now.flow[cell] == 0 or grid.is_edge(cell) { continue }
    drop = slope.steepest_drop(now.surface, cell)
    is_fall = drop >= least_fall
    if drop <= 0 or F64(now.flow[cell]) < fraction(cell, 1) * (if is_fall { 8.0 } else { 60.0 }) {
      continue
    }

    // Water mostly goes straight down the picture, though the honeycomb has it go left or right.
    next = slope.steepest(now.surface, cell)
    from = camera.project(grid.center(cell), grid.meters(now.surface[cell]))
      .moved(6.0 * fraction(cell, 2) - 3.0, 1.0)
    below = camera.project(grid.center(next), grid.meters(now.surface[next]))
    to = from.moved((below.x - from.x) * 0.3, below.y - from.y)
    if to.y > from.y {
      found.push(Ripple { from, to, lag: fraction(cell, 3), is_fall })
    }
  }

  found
}

pub fn draw(pen: Pen, found: [Ripple], seconds: F64) {
  pen.begin_path()
  for ripple in found {
    if ripple.is_fall { add_part(pen, ripple, 0.2, 1.0) }
  }

  stroke(pen, "#8fdcf070", 6.5)
  pen.begin_path()
  for ripple in found {
    head = (seconds * (if ripple.is_fall { 1.7 } else { 1.1 }) + ripple.lag).floor_mod(1.0) * 1.6
    add_part(pen, ripple, max(head - 0.6, 0.0), min(head, 1.0))
  }

  stroke(pen, "#ffffffb8", 1.2)
}

fn add_part(pen: Pen, ripple: Ripple, start: F64, end: F64) {
  (across, down) = (ripple.to.x - ripple.from.x, ripple.to.y - ripple.from.y)
  pen.move_to(ripple.from.x + across * start, ripple.from.y + down * start)
  pen.line_to(ripple.from.x + across * end, ripple.from.y + down * end)
}
