import test_tabs { BrowserTab, TestColor, css, wait }
import ../rules/history
import ../rules/point { Point }
import ../visitor {
  click_at, color_of, open_example, open_link, open_site, shows_piece, slide_to, slope, spot_of,
}

with test_tabs

// The colors along a short line across the first site.
fn colors_near(tab: BrowserTab, x: F64) -> List<TestColor> {
  wait(300ms)
  middle = spot_of(:first, x, 3.6)
  List.filled_by(16, step => color_of(tab, slope, middle.moved(F64(step) - 8.0, 0.0)))
}

test "the stream glints as it runs, and the dry turf doesn't" {
  set_time_limit(120s)
  tab = open_site("First bath")
  earlier = colors_near(tab, 12.0)
  expect colors_near(tab, 12.0) != earlier
  expect colors_near(tab, 7.0).all(shown => shown.a == 0)
}

test "a slanting twig is seen to steer the stream before the clock starts" {
  set_time_limit(120s)
  tab = open_site("Two valleys")
  aside = spot_of(:ridge, 9.7, 6.6)
  wait(300ms)
  expect color_of(tab, css(".backdrop"), aside).b < 120
  tab.click("Show me a way")
  wait(300ms)
  expect color_of(tab, css(".backdrop"), aside).b > 160
}

test "the picture and its glints follow the slider, forward and back" {
  set_time_limit(120s)
  tab = open_example("First bath")
  tab.click("Cut")
  click_at(tab, spot_of(:first, 2.0, 5.0))

  // In year 100 the pool covers both of these. In year 0 one is turf, and the other is the stream.
  (turf, stream) = (spot_of(:first, 9.5, 5.6), spot_of(:first, 12.0, 5.6))
  for year in [100, 0] {
    slide_to(tab, year)
    shown = color_of(tab, css(".backdrop"), turf)
    expect (Int(shown.b) > Int(shown.r) + 80) == (year == 100)

    // Glints are thin and far apart, so this looks over a patch.
    patch = List.filled_by(150, at => stream.moved(F64(at % 30) - 15.0, F64(at / 30) * 3.0 - 6.0))
    expect patch.any(spot => color_of(tab, slope, spot).a > 120) == (year == 0)
  }
}

test "a later piece is drawn from its year on, and the ground under it isn't painted as stone" {
  set_time_limit(120s)
  tab = open_link("slope=first&pieces=pebble-400-1200-0-300-20")
  place = spot_of(:first, 4.0, 12.0)
  for year in [300, 20, 19, 0] {
    slide_to(tab, year)
    expect shows_piece(tab, place) == (year >= 20)
    expect color_of(tab, css(".backdrop"), place.moved(0.0, -12.0)).b < 120
  }
}

test "a piece that falls in a pool is seen on it in its year, and has sunk by the next" {
  set_time_limit(120s)
  code = "twig-1200-950-0-300_pebble-1100-800-0-300-100"
  tab = open_link("slope=first&pieces={code}")
  then = history.grow(history.coded(:first, code), year: 100)[100]
  afloat = camera.on_surface(then.surface, Point { x: 11.0, y: 8.0 }).moved(0.0, 10.0)
  for year in [99, 100, 101] {
    slide_to(tab, year)
    expect shows_piece(tab, afloat) == (year == 100)
  }
}

test "a twig doesn't vanish when a later pebble lands on its middle" {
  set_time_limit(120s)
  tab = open_site("First bath")
  tab.visit("/?slope=first&pieces=twig-400-1200-90-400_pebble-400-1200-0-300-5")
  for year in [4, 5, 6] {
    slide_to(tab, year)
    expect shows_piece(tab, spot_of(:first, 4.0, 13.5))
  }
}
