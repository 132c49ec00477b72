import ./cut
import ./examples { example }
import ./plan { Plan }
import ./point { Point }
import ./stagings {
  Early, Inlet, Offset, line, near_rim, on_rim, only_rim, origin_among, staged, staged_story,
}

test "a rim's story is read from its layers, and a bank isn't a rim" {
  expect along(line, [], staged()).map(rim => rim.story(50)) == [
    "Rose by itself in quick water. It has 40 cm of stone, laid fastest in years 20 to 30. "
      + "It holds 50 cm of water now. Water has stood there since year 4. It last grew in year 30.",
  ]
  expect along(line, [], staged()[..=3]).is_empty()
}

test "a dam stands on its twig, and its wings spread from there" {
  laid = example(:first)
  years = history.grow(laid, year: 150)
  downhill = cut.between(Point { x: 12.0, y: 8.0 }, Point { x: 12.0, y: 10.3 })
  expect along(downhill.cells(), laid.pieces, years).map(rim => rim.origin) == [:on(:twig)]
  across = cut.between(Point { x: 8.0, y: 7.0 }, Point { x: 16.0, y: 7.0 })
  expect along(across.cells(), laid.pieces, years).count(rim => rim.origin == :beside(:twig)) == 2
}

test "a ledge on a dam's face isn't said to stand on the dam's twig" {
  set_time_limit(120s)
  laid = example(:open)
  downhill = cut.between(Point { x: 11.5, y: 12.0 }, Point { x: 11.5, y: 15.0 })
  found = along(downhill.cells(), laid.pieces, history.grow(laid))
  expect found.map(rim => rim.origin) == [:on(:twig), :in_overflow]
}

test "a rim's story names the kind of piece that it grew on" {
  kind = each(Kind.all)
  rim = only_rim(staged(), pieces: [Piece(kind, grid.center(line[4]))])
  expect rim.story(50).starts_with("Grew on a {kind.name}. ")
}

test "a rim that's growing faster than ever isn't said to have grown fastest long ago" {
  rim = only_rim(staged()[..=23])
  expect rim.story(23).contains("laid fastest in years 20 to 23.")
}

test "no band of a rim grew faster than the one that its story names" (gains: List<u8>) {
  var now = copy staged()[4].value
  var years: List<Frozen<Snapshot>> = [Frozen.of(now)]
  for gain in gains {
    now.ground[line[4]] += gain
    now.surface[line[4]] += gain
    years.push(Frozen.of(now))
  }

  rim = only_rim(years)
  (from, to) = (rim.best_decade, min(rim.best_decade + 10, gains.size))
  named = gains[from..to].sum(gain => Int(gain))
  expect from < to or gains.is_empty()
  for start in 0..gains.size by 10 {
    end = min(start + 10, gains.size)
    expect gains[start..end].sum(gain => Int(gain)) * (to - from) <= named * (end - start)
  }
}

type Depth = i32 where 0 <= it <= 900

// A sentence with "since" speaks of every year from then on, and any other speaks of the last.
test "what a story says of its pool is true of every year that it speaks of" (
  earlier: List<Depth>,
  gain: u8,
) {
  depths: List<i32> = [i32(0)] + earlier.map(depth => i32(depth)) + [i32(700)]
  var now = copy staged()[4].value
  var years = List<Frozen<Snapshot>>()
  for depth in depths {
    for step in 2..=3 { now.ground[line[step]] = now.surface[line[step]] - depth }
    years.push(Frozen.of(now))
    now.ground[line[4]] += gain
    now.surface[line[4]] += gain
  }

  rim = only_rim(years)
  story = rim.story(depths.size - 1)
  expect story.contains(" cm of water") and story.contains("since year ")
  for sentence in story.split('.') {
    since = sentence.cut_text("since year ").1.map(year => number_ending(year))
    spoken_of = depths[since else depths.size - 1..]
    if since is some(year) { expect depths[year - 1] == 0 and not spoken_of.has(0) }
    if sentence.cut_text(" cm of water") is (start, some(_)) {
      expect spoken_of.all(depth => depth / 100 == number_ending(start))
    }
  }
}

fn number_ending(text: Str) -> Int {
  text.split(' ').list().last()?.to_int() else panic("{text} doesn't end in a number")
}

const first_bath_cut = cut.through(Point { x: 12.0, y: 8.6 }).cells()

// The stories along the cut that First bath starts with.
fn stories(laid: Plan, years: Years) -> List<Text> {
  along(first_bath_cut, laid.pieces, years).map(rim => rim.story(years.size - 1))
}

test "a later twig on a twig's rim is named after the opening, once it's laid, and isn't stone" {
  set_time_limit(120s)
  laid = history.coded(:first, "twig-1200-950-0-300_twig-1200-940-0-300-100")
  years = history.grow(laid)
  expect stories(laid, years[..=99])[0]
    == "Grew on a twig. It has 101 cm of stone, laid fastest in years 0 to 10. "
      + "It holds 109 cm of water now. Water has stood there since year 1."
  expect stories(laid, years)[0]
    == "Grew on a twig. A twig raised it in year 100. "
      + "It has 164 cm of stone, laid fastest in years 0 to 10. "
      + "It holds 186 cm of water now. Water has stood there since year 1."
}

test "a later twig on any other rim takes the opening's place" {
  set_time_limit(120s)
  laid = history.coded(:first, "twig-1200-950-0-300-100")
  expect stories(laid, history.grow(laid))[2]
    == "A twig raised it in year 100. It has 34 cm of stone, laid fastest in years 100 to 110. "
      + "It holds 34 cm of water now. Water has stood there since year 101."
}

test "a piece that changed nothing, or is yet to be laid, is in no story of any year" {
  set_time_limit(120s)
  (sunk, to_come) = ("twig-1200-950-0-300_pebble-1200-800-0-300-100", "twig-1200-950-0-300-151")
  laid = history.coded(:first, each("pebble-1200-800-0-300-100_twig-1200-950-0-300", sunk, to_come))
  plain = Plan(:first, laid.pieces_in(0))
  years = history.grow(laid, year: 150)
  for year in 0..=150 {
    expect stories(laid, years[..=year]) == stories(plain, years[..=year])
  }
}

type Year = Int where 1 <= it <= 50
type Later = List<(Kind, Year)> where it.size <= 3

test "later pieces change no figure of a story, which names the last one that raised its rim" (
  later: Later,
) {
  set_time_limit(120s)
  var opening: Text = "Rose by itself in quick water."

  // A pebble is taller than a twig, so it's the one that counts when both land in a year.
  if later.max_by(((kind, year)) => (year, kind == :pebble)) is some((kind, year)) {
    opening = "A {kind.name} raised it in year {year}."
  }

  expect staged_story(later.map(((kind, year)) => on_rim(kind, year)), 50)
    == "{opening} It has 40 cm of stone, laid fastest in years 20 to 30. "
      + "It holds 50 cm of water now. Water has stood there since year 4. It last grew in year 30."
}

test "a rim with hardly any stone still names the piece that raised it" {
  laid = history.coded(:first, "twig-1200-950-0-300-1")
  years = history.grow(laid, year: 2)
  [rim] = along(first_bath_cut, laid.pieces, years) else panic("there's one rim")
  expect Rim { ..rim, stone_cm: 0 }.story(2)
    .starts_with("A twig raised it in year 1. It has hardly any stone yet. It holds ")
}

test "a later twig's pool is credited only with a rim that has grown since the twig raised ground" {
  year = each(29, 30)

  // This one lies just below the pool, clear of the cut.
  later = Piece { ..Piece(:twig, grid.center(line[2]).moved(0.0, 0.6)), length: 100, year }
  var years = staged()
  is_sunk = each(false, true)
  var then = copy years[year].value
  if not is_sunk { then.lifts[grid.cell_at(later.middle())] = 1400 }
  years[year] = Frozen.of(then)
  expect along(line, [later], years).map(rim => rim.origin)
    == [if year == 29 and not is_sunk { Origin.beside(:twig) } else { :wild }]
}

type Inlets = List<Inlet> where 1 <= it.size <= 4

test "a pool is named for the piece that it reached first, or a twig in a tie, in any order" (
  inlets: Inlets,
  shore_dry_until: Early,
) {
  reached =
    inlets.map(inlet => (max(inlet.laid, 1 + max(inlet.dry_until, inlet.apart_until)), inlet.kind))
  first = reached.map(((year, _)) => year).min() else panic("there's a piece")
  expect origin_among(inlets, shore_dry_until)
    == :beside(if reached.has((first, :twig)) { :twig } else { :pebble })
}

test "as pools rise over other pieces and join, no rim is put down to another kind's pool" {
  set_time_limit(120s)
  laid = history.coded(
    :open,
    each(
      "pebble-950-560-0-300_twig-1200-950-0-300",
      "pebble-1200-600-0-300_twig-1200-950-0-300-10",
      "twig-1000-400-0-100_pebble-1160-680-0-300_pebble-1240-680-0-300",
    ),
  )
  years = history.grow(laid)
  var named = Map<(Int, Cell), Kind>()
  for year in 20..=300 by 20 {
    for column in 16..=32 {
      cells = cut.through(Point { x: F64(column) / 2.0, y: 7.0 }).cells()
      for rim in along(cells, laid.pieces, years[..=year]) {
        :beside(kind) = rim.origin else continue
        expect named.get_or_insert((column, rim.cell), kind) == kind
      }
    }
  }

  expect named.size > 5
}

type Pile = List<(Kind, Offset, Bool)> where it.size <= 4

test "a rim grew on the kind of piece that gave it its height, whatever the order of laying" (
  pile: Pile,
) {
  set_time_limit(120s)
  pieces =
    pile.map(((kind, across, is_later)) => near_rim(kind, across, 0, if is_later { 9 } else { 0 }))
  story = staged_story(pieces, 50)
  expect staged_story(pieces.reversed(), 50) == story

  seeds = pieces.filter(laid => laid.year == 0)
  for kind in Kind.all {
    others = seeds.filter(laid => laid.kind != kind)
    if piece.joint_lift(others, line[4]) < piece.joint_lift(seeds, line[4]) {
      expect story.starts_with("Grew on a {kind.name}. ")
    }
  }
}

// A cell, and a pebble that raises it by just the 14 cm of a twig. Only some rows have one.
fn level_with_twig() -> (Cell, Piece) {
  for row in 10..90 {
    cell = grid.cell_in(row, 40)
    for at in 0..50 * 50 {
      pebble = Piece(:pebble, grid.center(cell).moved(F64(at % 50) / 100.0, F64(at / 50) / 100.0))
      if pebble.lift(cell) == 1400 { return (cell, pebble) }
    }
  }

  panic("no pebble is level with a twig")
}

test "where a later pebble's edge is just as tall as a twig, the twig raised the rim" {
  (cell, level) = level_with_twig()
  (twig, pebble) =
    (Piece { ..Piece(:twig, grid.center(cell)), year: 1 }, Piece { ..level, year: 1 })
  var now = Snapshot { ..bare_slope, year: 1 }
  now.lifts[cell] = 1400
  expect last_to_raise(cell, each([twig, pebble], [pebble, twig]), [Frozen.of(now)]) == twig
}

test "a rim that's at the very edge of both a twig and a pebble grew on the twig" {
  (twig, pebble) = (near_rim(:twig, 25, 0, 0), near_rim(:pebble, 55, 0, 0))
  expect staged_story([pebble], 50).starts_with("Grew on a pebble. ")
  expect staged_story(each([twig, pebble], [pebble, twig]), 50).starts_with("Grew on a twig. ")
}
