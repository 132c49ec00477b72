import ./cut
import ./examples { example }
import ./plan { Plan }
import ./point { Point }

const line: List<Cell> = List.filled_by(7, step => grid.cell_in(40, 40 + step))

// Fifty years of a bank, a hollow of two cells, a rim and a drop. The rim gains 1 cm a year until
// year 20, then 2 cm a year until year 30, and then nothing. The hollow fills in year 4.
fn staged() -> List<Frozen<Snapshot>> {
  blank = history.grow(Plan(:open), year: 0)[0].value
  List.filled_by(51, year => {
    rim = 40 + min(year, 20) + 2 * (year - 20).clamp(0, 10)
    var now = Snapshot { ..blank, year }
    for step, centimeters in [200, 150, 35, 30, rim, 20, 10] {
      now.ground[line[step]] = i32(centimeters * 100)
      now.surface[line[step]] =
        i32(100 * (if year >= 4 and 2 <= step <= 3 { rim } else { centimeters }))
    }

    Frozen.of(now)
  })
}

test "a rim's story is read from its layers, and a bank isn't a rim" {
  expect along(line, [], staged()).map(rim => rim.story(50)) == [
    "Rose by itself in quick water. It has 40 cm of stone, laid fastest in years 20 to 30. "
      + "It holds 50 cm of water now. Water has stood there since year 4. It last grew in year 30.",
  ]
  expect along(line, [], staged()[..=3]).is_empty()
}

test "a rim is found from either end of a cut" {
  expect along(line.reversed(), [], staged()).map(rim => (rim.step, rim.cell)) == [(2, line[4])]
}

test "a dam stands on its twig, and its wings spread from there" {
  laid = example(:first)
  years = history.grow(laid, year: 150)
  downhill = cut.between(Point { x: 12.0, y: 8.0 }, Point { x: 12.0, y: 10.3 })
  expect along(downhill.cells(), laid.pieces, years).map(rim => rim.origin) == [:on(:twig)]
  across = cut.between(Point { x: 8.0, y: 7.0 }, Point { x: 16.0, y: 7.0 })
  expect along(across.cells(), laid.pieces, years).count(rim => rim.origin == :beside(:twig)) == 2
}

test "a ledge on a dam's face isn't said to stand on the dam's twig" {
  set_time_limit(120s)
  laid = example(:open)
  downhill = cut.between(Point { x: 11.5, y: 12.0 }, Point { x: 11.5, y: 15.0 })
  found = along(downhill.cells(), laid.pieces, history.grow(laid))
  expect found.map(rim => rim.origin) == [:on(:twig), :in_overflow]
}

test "a long cut tells of its four deepest pools, in order" {
  set_time_limit(120s)
  laid = example(:open)
  whole = cut.between(Point { x: 11.5, y: 0.0 }, Point { x: 11.5, y: 20.0 })
  found = along(whole.cells(), laid.pieces, history.grow(laid))
  expect found.size == 4 and found.count(rim => rim.depth_cm > 100) == 3
  expect found == found.sorted_by(rim => rim.step)
}

test "a puddle has no rim" {
  var now = copy staged()[50].value
  depth: i32 = each(499, 500)
  for step in 2..=3 { now.ground[line[step]] = now.surface[line[step]] - depth }
  expect along(line, [], [Frozen.of(now)]).size == (if depth == 500 { 1 } else { 0 })
}

test "a rim's story names the kind of piece that it grew on" {
  kind = each(Kind.all)
  [rim] = along(line, [Piece(kind, grid.center(line[4]))], staged()) else panic("there's one rim")
  expect rim.story(50).starts_with("Grew on a {kind.name}. ")
}

test "a rim that's growing faster than ever isn't said to have grown fastest long ago" {
  [rim] = along(line, [], staged()[..=23]) else panic("there's one rim")
  expect rim.story(23).contains("laid fastest in years 20 to 23.")
}

test "no band of a rim grew faster than the one that its story names" (gains: List<u8>) {
  var now = copy staged()[4].value
  var years: List<Frozen<Snapshot>> = [Frozen.of(now)]
  for gain in gains {
    now.ground[line[4]] += gain
    now.surface[line[4]] += gain
    years.push(Frozen.of(now))
  }

  [rim] = along(line, [], years) else panic("there's one rim")
  (from, to) = (rim.best_decade, min(rim.best_decade + 10, gains.size))
  named = gains[from..to].sum(gain => Int(gain))
  expect from < to or gains.is_empty()
  for start in 0..gains.size by 10 {
    end = min(start + 10, gains.size)
    expect gains[start..end].sum(gain => Int(gain)) * (to - from) <= named * (end - start)
  }
}

type Depth = i32 where 0 <= it <= 900

// A sentence with "since" speaks of every year from then on, and any other speaks of the last.
test "what a story says of its pool is true of every year that it speaks of" (
  earlier: List<Depth>,
  gain: u8,
) {
  depths: List<i32> = [i32(0)] + earlier.map(depth => i32(depth)) + [i32(700)]
  var now = copy staged()[4].value
  var years = List<Frozen<Snapshot>>()
  for depth in depths {
    for step in 2..=3 { now.ground[line[step]] = now.surface[line[step]] - depth }
    years.push(Frozen.of(now))
    now.ground[line[4]] += gain
    now.surface[line[4]] += gain
  }

  [rim] = along(line, [], years) else panic("there's one rim")
  story = rim.story(depths.size - 1)
  expect story.contains(" cm of water") and story.contains("since year ")
  for sentence in story.split('.') {
    since = sentence.cut_text("since year ").1.map(year => number_ending(year))
    spoken_of = depths[since else depths.size - 1..]
    if since is some(year) { expect depths[year - 1] == 0 and not spoken_of.has(0) }
    if sentence.cut_text(" cm of water") is (start, some(_)) {
      expect spoken_of.all(depth => depth / 100 == number_ending(start))
    }
  }
}

fn number_ending(text: Str) -> Int {
  text.split(' ').list().last()?.to_int() else panic("{text} doesn't end in a number")
}
