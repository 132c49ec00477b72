import ./cut
import ./grid
import ./history { Snapshot, Years }
import ./piece { Kind, Piece }
import ./plan { Plan }
import ./point { Point }
import ./stagings { line, only_rim, staged }

test "a rim's story names the kind of piece that it grew on" {
  kind = each(Kind.all)
  rim = only_rim(staged(), pieces: [Piece(kind, grid.center(line[4]))])
  expect of_rim(rim, 50).starts_with("Grew on a {kind.name}. ")
}

type Depth = i32 where 0 <= it <= 900

// A sentence with "since" speaks of every year from then on, and any other speaks of the last.
test "what a story says of its pool is true of every year that it speaks of" (
  earlier: List<Depth>,
  gain: u8,
) {
  depths: List<i32> = [i32(0)] + earlier.map(depth => i32(depth)) + [i32(700)]
  var now = copy staged()[4].value
  var years = List<Frozen<Snapshot>>()
  for depth in depths {
    for step in 2..=3 { now.ground[line[step]] = now.surface[line[step]] - depth }
    years.push(Frozen.of(now))
    now.ground[line[4]] += gain
    now.surface[line[4]] += gain
  }

  rim = only_rim(years)
  told = of_rim(rim, depths.size - 1)
  expect told.contains(" cm of water") and told.contains("since year ")
  for sentence in told.split('.') {
    since = sentence.cut_text("since year ").1.map(year => number_ending(year))
    spoken_of = depths[since else depths.size - 1..]
    if since is some(year) { expect depths[year - 1] == 0 and not spoken_of.has(0) }
    if sentence.cut_text(" cm of water") is (start, some(_)) {
      expect spoken_of.all(depth => depth / 100 == number_ending(start))
    }
  }
}

fn number_ending(text: Str) -> Int {
  text.split(' ').list().last()?.to_int() else panic("{text} doesn't end in a number")
}

const first_bath_cut = cut.through(Point { x: 12.0, y: 8.6 }).cells()

// The stories along the cut that First bath starts with.
fn stories(laid: Plan, years: Years) -> List<Text> {
  rims.along(first_bath_cut, laid.pieces, years).map(rim => of_rim(rim, years.size - 1))
}

test "a later twig on a twig's rim is named after the opening, once it's laid, and isn't stone" {
  set_time_limit(120s)
  laid = history.coded(:first, "twig-1200-950-0-300_twig-1200-940-0-300-100")
  years = history.grow(laid)
  expect stories(laid, years[..=99])[0]
    == "Grew on a twig. It has 101 cm of stone, laid fastest in years 0 to 10. "
      + "It holds 109 cm of water now. Water has stood there since year 1."
  expect stories(laid, years)[0]
    == "Grew on a twig. A twig raised it in year 100. "
      + "It has 164 cm of stone, laid fastest in years 0 to 10. "
      + "It holds 186 cm of water now. Water has stood there since year 1."
}

test "a later twig on any other rim takes the opening's place" {
  set_time_limit(120s)
  laid = history.coded(:first, "twig-1200-950-0-300-100")
  expect stories(laid, history.grow(laid))[2]
    == "A twig raised it in year 100. It has 34 cm of stone, laid fastest in years 100 to 110. "
      + "It holds 34 cm of water now. Water has stood there since year 101."
}

test "a piece that changed nothing, or is yet to be laid, is in no story of any year" {
  set_time_limit(120s)
  (sunk, to_come) = ("twig-1200-950-0-300_pebble-1200-800-0-300-100", "twig-1200-950-0-300-151")
  laid = history.coded(:first, each("pebble-1200-800-0-300-100_twig-1200-950-0-300", sunk, to_come))
  plain = Plan(:first, laid.pieces_in(0))
  years = history.grow(laid, year: 150)
  for year in 0..=150 {
    expect stories(laid, years[..=year]) == stories(plain, years[..=year])
  }
}

test "a rim with hardly any stone still names the piece that raised it" {
  laid = history.coded(:first, "twig-1200-950-0-300-1")
  years = history.grow(laid, year: 2)
  [rim] = rims.along(first_bath_cut, laid.pieces, years) else panic("there's one rim")
  expect of_rim(Rim { ..rim, stone_cm: 0 }, 2)
    .starts_with("A twig raised it in year 1. It has hardly any stone yet. It holds ")
}
