import test_tabs { BrowserTab, css }
import ../visitor { open_example, open_link, pieces_left, slide_to }

with test_tabs

fn caption_in(tab: BrowserTab, target: Int) -> Text {
  slide_to(tab, target)
  tab.texts(css(".caption")).join("")
}

test "a turning point stays in the caption for forty years" {
  set_time_limit(120s)
  tab = open_example("First bath")
  expect caption_in(tab, 125) == "Year 86: A pool is a meter deep."
  expect caption_in(tab, 126) == ""
}

test "two rings aren't said to share a pool while one's gauge shows none" {
  set_time_limit(120s)
  tab = open_example("Five from three")
  captions: List<(Int, Text)> = [
    (7, "Year 7: A pool covers B. A and B share one pool."),
    (41, "Year 38: A waterfall is half a meter high."),
    (42, "Year 42: A pool covers C. C and E share one pool."),
    (127, "Year 127: C and D share one pool."),
  ]
  for (target, expected) in captions {
    slide_to(tab, target)
    expect tab.texts(css(".caption")) == [expected]
    expect (tab.texts(css(".depth"))[2] == "0 cm") == (target < 42)
  }

  expect tab.count(css(`.turning-points [aria-label^="Year 41:"]`)) == 0
}

test "terraces that grew from pebbles say so, and the cut's legend explains a pebble" {
  set_time_limit(120s)
  tab = open_link("slope=thrift&pieces=pebble-1080-680-0-300_pebble-1320-680-0-300")
  expect tab.texts(css(".caption")) == ["All this grew from 2 pebbles. Slide back to see how."]
  expect tab.texts(css(".legend span"))[4..] == ["twig", "pebble"]
}

test "the last caption names one twig, or else the bare slope" {
  set_time_limit(120s)
  tab = open_example("First bath")
  slide_to(tab, 300)
  expect tab.texts(css(".caption")) == ["All this grew from 1 twig. Slide back to see how."]
  tab.click("Dry flank")
  slide_to(tab, 300)
  expect tab.texts(css(".caption")) == ["All this grew from the bare slope. Slide back to see how."]
}

test "a link with a twig in year 50 tells of it then, and counts it at the end" {
  set_time_limit(120s)
  tab = open_link(
    "slope=flank&pieces=twig-775-675-10-400_twig-1500-1210-0-300_twig-550-475-135-400-50"
  )
  expect tab.texts(css(".caption")) == ["All this grew from 3 twigs. Slide back to see how."]
  expect tab.texts(css(".depth")) == ["77 cm"] and tab.count(css(".verdict.won")) == 1
  expect visitor.pooled(tab) == "15,026,704"
  expect caption_in(tab, 50) == "Year 50: A twig is laid."
}

test "two twigs that are just alike are both told of, and each has a dot" {
  set_time_limit(120s)
  tab = open_link("slope=first&pieces=twig-1200-950-0-300-100_twig-1200-950-0-300-100")
  expect caption_in(tab, 100) == "Year 100: A twig is laid. A twig is laid."
  expect tab.count(css(`.turning-points [aria-label="Year 100: A twig is laid."]`)) == 2
}

test "a pebble that falls in a pool says so, and is still used up" {
  set_time_limit(120s)
  tab = open_link("slope=first&pieces=twig-1200-950-0-300_pebble-1200-800-0-300-100")
  expect caption_in(tab, 100) == "Year 100: A pebble falls in a pool, and changes nothing."
  expect pieces_left(tab) == "×1 ×0"
}
