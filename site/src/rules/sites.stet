// The slopes that there are to seed, each with its spring, its rings and its allowance.
import ./grid { Field }
import ./noise
import ./point { Point, ease }

// A pool counts as a bath once it's `bath_cm` deep at the ring.
pub table Site | title: Str        | twigs: Size | pebbles: Size | bath_cm: Size {
  open         | "Open slope"      | 12          | 12            | 50
  first        | "First bath"      | 2           | 1             | 50
  stair        | "The stair"       | 3           | 2             | 50
  flank        | "Dry flank"       | 3           | 3             | 50
  ridge        | "Two valleys"     | 4           | 3             | 80
  thrift       | "Five from three" | 3           | 2             | 70
}

pub table brief(site: Site) -> Str {
  :open   => "Hot spring water leaves stone fastest where it runs thin and quick, so a twig in its way grows into a dam. This slope has no goal, so lay what you like."
  :first  => "Lay a twig across the stream, just below the ring. It will grow into the rim of a bath."
  :stair  => "A pool spreads its overflow along its whole rim. Catch some of it again, twice."
  :flank  => "The stream runs nowhere near this spot. Dam it higher up, and a widening pool will spill this way."
  :ridge  => "All the water takes the left valley. Raise a pool that spills over the ridge, and steal some for the right."
  :thrift => "There are more spots than twigs. Let a pool cover two, or let one rim seed another."
}

// A place where a bath is wanted.
pub data Ring { key letter: Text, point: Point }

pub fn rings(site: Site) -> List<Ring> {
  places: List<(F64, F64)> = match site {
    :open => []
    :first => [(12.0, 8.6)]
    :stair => [(12.0, 6.0), (13.5, 10.0), (11.0, 14.3)]
    :flank => [(15.0, 11.3)]
    :ridge => [(7.0, 13.9), (16.5, 11.3)]
    :thrift => [(10.8, 6.0), (13.2, 6.0), (9.0, 10.4), (15.0, 10.4), (12.0, 12.1)]
  }

  List.filled_by(places.size, at => {
    Ring { letter: "ABCDE"[at..=at], point: Point { x: places[at].0, y: places[at].1 } }
  })
}

pub table spring(site: Site) -> Point {
  :flank => Point { x: 7.25, y: 1.75 }
  :ridge => Point { x: 8.0, y: 1.75 }
  else   => Point { x: 12.0, y: 1.75 }
}

pub fn bedrock(site: Site) -> Field {
  List.filled_by(grid.cell_count, cell => {
    i32((height(site, grid.center(cell)) * grid.units_per_meter).to_int_clamped(0, 999_999))
  })
}

// The bare slope's height in meters. It's an even fall from a bank behind the spring.
fn height(site: Site, point: Point) -> F64 {
  bank = max(1.7 + 0.35 * noise.bumps(point.x / 1.7, 3.0) - point.y, 0.0)
  shift = F64(Int(site)) * 17.0
  swells = 0.06 * noise.bumps(point.x / 3.5 + shift, point.y / 3.5)
  ripples = 0.018 * noise.bumps(point.x / 1.25 + shift + 9.0, point.y / 1.25)
  0.5
    + 0.231 * (grid.length - point.y)
    + 0.22 * bank * bank
    + swells
    + ripples
    + profile(site, point)
}

// How the slope rises and falls from side to side.
fn profile(site: Site, point: Point) -> F64 {
  if site == :ridge {
    from_floor = (point.x - 12.0).abs() - 4.5
    return 0.005 * from_floor * from_floor
      + 0.45 * ease(point.y, 3.0, 14.0) * ease(from_floor, 0.0, -4.5)
  }

  aside = point.x - spring(site).x
  0.0026 * aside * aside
}
