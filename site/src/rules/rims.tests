import ./history { Snapshot }
import ./piece { Kind }
import ./stagings { line, on_rim, only_rim, staged, staged_story }
import ./story

test "a rim's story is read from its layers, and a bank isn't a rim" {
  expect along(line, [], staged()).map(rim => story.of_rim(rim, 50)) == [
    "Rose by itself in quick water. It has 40 cm of stone, laid fastest in years 20 to 30. "
      + "It holds 50 cm of water now. Water has stood there since year 4. It last grew in year 30.",
  ]
  expect along(line, [], staged()[..=3]).is_empty()
}

test "a rim that's growing faster than ever isn't said to have grown fastest long ago" {
  rim = only_rim(staged()[..=23])
  expect story.of_rim(rim, 23).contains("laid fastest in years 20 to 23.")
}

test "no band of a rim grew faster than the one that its story names" (gains: List<u8>) {
  var now = copy staged()[4].value
  var years: List<Frozen<Snapshot>> = [Frozen.of(now)]
  for gain in gains {
    now.ground[line[4]] += gain
    now.surface[line[4]] += gain
    years.push(Frozen.of(now))
  }

  rim = only_rim(years)
  (from, to) = (rim.best_decade, min(rim.best_decade + 10, gains.size))
  named = gains[from..to].sum(gain => Int(gain))
  expect from < to or gains.is_empty()
  for start in 0..gains.size by 10 {
    end = min(start + 10, gains.size)
    expect gains[start..end].sum(gain => Int(gain)) * (to - from) <= named * (end - start)
  }
}

type Year = Int where 1 <= it <= 50
type Later = List<(Kind, Year)> where it.size <= 3

test "later pieces change no figure of a story, which names the last one that raised its rim" (
  later: Later,
) {
  set_time_limit(120s)
  var opening: Text = "Rose by itself in quick water."

  // A pebble is taller than a twig, so it's the one that counts when both land in a year.
  if later.max_by(((kind, year)) => (year, kind == :pebble)) is some((kind, year)) {
    opening = "A {kind.name} raised it in year {year}."
  }

  expect staged_story(later.map(((kind, year)) => on_rim(kind, year)), 50)
    == "{opening} It has 40 cm of stone, laid fastest in years 20 to 30. "
      + "It holds 50 cm of water now. Water has stood there since year 4. It last grew in year 30."
}
