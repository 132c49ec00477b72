import test_tabs { BrowserTab, TestColor, css, wait }
import ../visitor { color_of, open_site, slope, spot_of }

with test_tabs

// The colors along a short line across the first site.
fn colors_near(tab: BrowserTab, x: F64) -> List<TestColor> {
  wait(300ms)
  middle = spot_of(:first, x, 3.6)
  List.filled_by(16, step => color_of(tab, slope, middle.moved(F64(step) - 8.0, 0.0)))
}

test "the stream glints as it runs, and the dry turf doesn't" {
  set_time_limit(120s)
  tab = open_site("First bath")
  earlier = colors_near(tab, 12.0)
  expect colors_near(tab, 12.0) != earlier
  expect colors_near(tab, 7.0).all(shown => shown.a == 0)
}

test "a slanting twig is seen to steer the stream before the clock starts" {
  set_time_limit(120s)
  tab = open_site("Two valleys")
  aside = spot_of(:ridge, 9.7, 6.6)
  wait(300ms)
  expect color_of(tab, css(".backdrop"), aside).b < 120
  tab.click("Show me a way")
  wait(300ms)
  expect color_of(tab, css(".backdrop"), aside).b > 160
}
