import ./cut
import ./examples { example }
import ./point { Point }
import ./rims
import ./stagings {
  Early, Inlet, Offset, bare_slope, line, near_rim, origin_among, staged, staged_story,
}

test "a dam stands on its twig, and its wings spread from there" {
  laid = example(:first)
  years = history.grow(laid, year: 150)
  downhill = cut.between(Point { x: 12.0, y: 8.0 }, Point { x: 12.0, y: 10.3 })
  expect rims.along(downhill.cells(), laid.pieces, years).map(rim => rim.origin) == [:on(:twig)]
  across = cut.between(Point { x: 8.0, y: 7.0 }, Point { x: 16.0, y: 7.0 })
  expect rims.along(across.cells(), laid.pieces, years).count(rim => rim.origin == :beside(:twig))
    == 2
}

test "a ledge on a dam's face isn't said to stand on the dam's twig" {
  set_time_limit(120s)
  laid = example(:open)
  downhill = cut.between(Point { x: 11.5, y: 12.0 }, Point { x: 11.5, y: 15.0 })
  found = rims.along(downhill.cells(), laid.pieces, history.grow(laid))
  expect found.map(rim => rim.origin) == [:on(:twig), :in_overflow]
}

test "a later twig's pool is credited only with a rim that has grown since the twig raised ground" {
  year = each(29, 30)

  // This one lies just below the pool, clear of the cut.
  later = Piece { ..Piece(:twig, grid.center(line[2]).moved(0.0, 0.6)), length: 100, year }
  var years = staged()
  is_sunk = each(false, true)
  var then = copy years[year].value
  if not is_sunk { then.lifts[grid.cell_at(later.middle())] = 1400 }
  years[year] = Frozen.of(then)
  expect rims.along(line, [later], years).map(rim => rim.origin)
    == [if year == 29 and not is_sunk { Origin.beside(:twig) } else { :wild }]
}

type Inlets = List<Inlet> where 1 <= it.size <= 4

test "a pool is named for the piece that it reached first, or a twig in a tie, in any order" (
  inlets: Inlets,
  shore_dry_until: Early,
) {
  reached =
    inlets.map(inlet => (max(inlet.laid, 1 + max(inlet.dry_until, inlet.apart_until)), inlet.kind))
  first = reached.map(((year, _)) => year).min() else panic("there's a piece")
  expect origin_among(inlets, shore_dry_until)
    == :beside(if reached.has((first, :twig)) { :twig } else { :pebble })
}

test "as pools rise over other pieces and join, no rim is put down to another kind's pool" {
  set_time_limit(120s)
  laid = history.coded(
    :open,
    each(
      "pebble-950-560-0-300_twig-1200-950-0-300",
      "pebble-1200-600-0-300_twig-1200-950-0-300-10",
      "twig-1000-400-0-100_pebble-1160-680-0-300_pebble-1240-680-0-300",
    ),
  )
  years = history.grow(laid)
  var named = Map<(Int, Cell), Kind>()
  for year in 20..=300 by 20 {
    for column in 16..=32 {
      cells = cut.through(Point { x: F64(column) / 2.0, y: 7.0 }).cells()
      for rim in rims.along(cells, laid.pieces, years[..=year]) {
        :beside(kind) = rim.origin else continue
        expect named.get_or_insert((column, rim.cell), kind) == kind
      }
    }
  }

  expect named.size > 5
}

type Pile = List<(Kind, Offset, Bool)> where it.size <= 4

test "a rim grew on the kind of piece that gave it its height, whatever the order of laying" (
  pile: Pile,
) {
  set_time_limit(120s)
  pieces =
    pile.map(((kind, across, is_later)) => near_rim(kind, across, 0, if is_later { 9 } else { 0 }))
  story = staged_story(pieces, 50)
  expect staged_story(pieces.reversed(), 50) == story

  seeds = pieces.filter(laid => laid.year == 0)
  for kind in Kind.all {
    others = seeds.filter(laid => laid.kind != kind)
    if piece.joint_lift(others, line[4]) < piece.joint_lift(seeds, line[4]) {
      expect story.starts_with("Grew on a {kind.name}. ")
    }
  }
}

// A cell, and a pebble that raises it by just the 14 cm of a twig. Only some rows have one.
fn level_with_twig() -> (Cell, Piece) {
  for row in 10..90 {
    cell = grid.cell_in(row, 40)
    for at in 0..50 * 50 {
      pebble = Piece(:pebble, grid.center(cell).moved(F64(at % 50) / 100.0, F64(at / 50) / 100.0))
      if pebble.lift(cell) == 1400 { return (cell, pebble) }
    }
  }

  panic("no pebble is level with a twig")
}

test "where a later pebble's edge is just as tall as a twig, the twig raised the rim" {
  (cell, level) = level_with_twig()
  (twig, pebble) =
    (Piece { ..Piece(:twig, grid.center(cell)), year: 1 }, Piece { ..level, year: 1 })
  var now = Snapshot { ..bare_slope, year: 1 }
  now.lifts[cell] = 1400
  (pieces, years) = (each([twig, pebble], [pebble, twig]), [Frozen.of(now)])
  expect Past { pieces, years }.last_to_raise(cell) == twig
}

test "a rim that's at the very edge of both a twig and a pebble grew on the twig" {
  (twig, pebble) = (near_rim(:twig, 25, 0, 0), near_rim(:pebble, 55, 0, 0))
  expect staged_story([pebble], 50).starts_with("Grew on a pebble. ")
  expect staged_story(each([twig, pebble], [pebble, twig]), 50).starts_with("Grew on a twig. ")
}
