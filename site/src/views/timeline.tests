import test_tabs { BrowserTab, css, role, wait }
import ../visitor {
  click_in_window, drag_in_window, open_example, open_site, point_in_window, press_keys, shown_code,
  slide_to, tap_in_window, year,
}
import ../rules/sites

with test_tabs

test "the clock starts, pauses, stops at year 300, and can be watched again" {
  set_time_limit(120s)
  tab = open_example("First bath")
  tab.click("Start the clock")
  wait(730ms)
  tab.click("Pause")
  wait(1s)
  expect year(tab) == "Year 10"

  slide_to(tab, 298)
  tab.click("Go on")
  wait(1s)
  expect year(tab) == "Year 300"
  tab.click("Watch again")
  wait(100ms)
  expect year(tab) == "Year 1"
}

test "a turning point's dot goes to the very year that it happened" {
  set_time_limit(120s)
  tab = open_example("First bath")
  slide_to(tab, 100)
  tab.click(css(`.turning-points [aria-label$="for a bath."]`))
  expect tab.texts(css(".caption")) == ["{year(tab)}: A is deep enough for a bath."]
  expect tab.count(css(".gauge.full")) == 1
  tab.press_in("Year", "left")
  expect tab.count(css(".gauge.full")) == 0 and not tab.has_text(css(".caption"), "deep enough")

  tab.click("Clear")
  expect tab.count(css(".turning-points button")) == 0
}

// A turning point's year, and where the middle of its dot is in the window.
data Dot { year: Int, x: F64, y: F64 }

fn dots_of(tab: BrowserTab) -> List<Dot> {
  boxes = tab.bounding_boxes(css(".turning-points button"))
  List.filled_by(boxes.size, at => {
    label = tab.name_of(css(".turning-points button:nth-child({at + 1})"))
    Dot {
      year: label.cut(':').0.replace("Year ", "").to_int() else panic("{label} has no year"),
      x: boxes[at].x + boxes[at].width / 2.0,
      y: boxes[at].y + boxes[at].height / 2.0,
    }
  })
}

test "a click on the middle of a dot doesn't go to its later neighbor's year" {
  set_time_limit(120s)
  (title, target) = each(("Five from three", 38), ("The stair", 71))
  tab = open_example(title)
  tab.resize(1280, 800)
  slide_to(tab, 300)
  dot = dots_of(tab).first_where(other => other.year == target) else panic("that year has no dot")
  click_in_window(tab, dot.x, dot.y)
  expect year(tab) == "Year {target}"
  if target == 38 {
    expect tab.texts(css(".caption")) == ["Year 38: A waterfall is half a meter high."]
  }
}

test "every dot of every example goes to its own year, by a click, a tap or the keys" {
  set_time_limit(300s)
  site = each(sites.Site.all)
  tab = open_example(site.title)
  tab.resize(1280, 800)
  slide_to(tab, 300)
  expect dots_of(tab).size > 2
  for dot in dots_of(tab) {
    click_in_window(tab, dot.x, dot.y)
    expect year(tab) == "Year {dot.year}"
  }

  // The mouse still rests on the last dot.
  tab.focus("Year")
  for dot in dots_of(tab) {
    press_keys(tab, ["tab", "enter"])
    expect year(tab) == "Year {dot.year}"
  }

  tab.resize(390, 740)
  for dot in dots_of(tab) {
    tap_in_window(tab, dot.x, dot.y)
    expect year(tab) == "Year {dot.year}"
  }
}

test "anywhere among close dots, the tooltip, a click and a tap are all for the nearest" {
  set_time_limit(300s)
  (width, height) = each((1280, 800), (390, 740))
  tab = open_example("Five from three")
  tab.resize(width, height)
  slide_to(tab, 60)
  dots = dots_of(tab)
  close = dots.filter(dot => 38 <= dot.year <= 45)
  expect close.size >= 3
  (left, right) = (close[0].x - 4.0, close[close.size - 1].x + 4.0)

  // This hops back and forth, so that the pointer comes from both sides.
  places = List.filled_by(17, hop => {
    x = left + (right - left) * F64(hop * 7 % 17) / 16.3
    nearest = dots.min_by(dot => (dot.x - x).abs()) else panic("there are dots")
    (x, nearest.y + F64(hop % 3), "Year {nearest.year}")
  })

  for (x, y, nearest) in places {
    point_in_window(tab, x, y)
    wait(1s)
    expect tab.texts(role(:tooltip)).map(tip => tip.cut(':').0) == [nearest]
  }

  for (x, y, nearest) in places {
    click_in_window(tab, x, y)
    expect year(tab) == nearest
  }

  // A mouse that rested on a dot would bring up that one's tooltip.
  tab.hover(css("h1"))
  for (x, y, nearest) in places {
    tap_in_window(tab, x, y)
    expect year(tab) == nearest
    wait(1s)
    expect tab.texts(role(:tooltip)).all(tip => tip.starts_with("{nearest}:"))
  }

  // A press that slips onto a neighbor isn't lost.
  slide_to(tab, 60)
  drag_in_window(tab, (close[1].x, close[1].y), (close[0].x, close[0].y))
  expect year(tab) == "Year 38"
}

test "a dot sits at its year along the slider" {
  set_time_limit(120s)
  tab = open_example("First bath")
  slide_to(tab, 125)
  dot = css(`.turning-points [aria-label="Year 45: A is deep enough for a bath."]`)
  expect tab.attribute(dot, "style") == "left: 15%;"
}

test "a year's mark is above its place on the slider, and a neighbor's doesn't cover it" {
  set_time_limit(120s)
  code = "twig-400-900-0-300-30_pebble-400-1200-0-300-31_twig-400-1500-0-300-31"
  tab = open_site("First bath")
  tab.visit("/?slope=first&pieces={code}")
  (width, height) = each((1280, 800), (320, 640))
  tab.resize(width, height)
  slide_to(tab, 0)
  tab.click("Cut")
  expect tab.count(css(".marks button")) == 2
  slider = tab.bounding_box("Year")
  for target in [30, 31] {
    label = "Change the pieces of year {target}"
    mark = tab.bounding_box(label)
    along = (mark.x + mark.width / 2.0 - slider.x - 8.0) / (slider.width - 16.0)
    expect (along * 300.0).is_near(F64(target), 0.5)
    expect mark.y + mark.height < slider.y + slider.height / 2.0

    click_in_window(tab, mark.x + mark.width / 2.0, mark.y + mark.height / 2.0)
    wait(1s)
    expect year(tab) == "Year {target}"
  }

  // The marks took up a piece's tool in place of Cut, and one goes when its last piece does.
  press_keys(tab, ["n", "backspace", "n", "backspace"])
  expect shown_code(tab) == "twig-400-900-0-300-30" and tab.count(css(".marks button")) == 1
}
