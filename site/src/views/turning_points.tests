import test_tabs { BrowserTab, css, role, wait }
import ../rules/sites
import ../visitor {
  click_in_window, drag_in_window, open_example, point_in_window, press_keys, slide_to,
  tap_in_window, year,
}

with test_tabs

test "a turning point's dot goes to the very year that it happened" {
  set_time_limit(120s)
  tab = open_example("First bath")
  slide_to(tab, 100)
  tab.click(css(`.turning-points [aria-label$="for a bath."]`))
  expect tab.texts(css(".caption")) == ["{year(tab)}: A is deep enough for a bath."]
  expect tab.count(css(".gauge.full")) == 1
  tab.press_in("Year", "left")
  expect tab.count(css(".gauge.full")) == 0 and not tab.has_text(css(".caption"), "deep enough")

  tab.click("Clear")
  expect tab.count(css(".turning-points button")) == 0
}

// A turning point's year, and where the middle of its dot is in the window.
data Dot { year: Int, x: F64, y: F64 }

fn dots_of(tab: BrowserTab) -> List<Dot> {
  boxes = tab.bounding_boxes(css(".turning-points button"))
  List.filled_by(boxes.size, at => {
    label = tab.name_of(css(".turning-points button:nth-child({at + 1})"))
    Dot {
      year: label.cut(':').0.replace("Year ", "").to_int() else panic("{label} has no year"),
      x: boxes[at].x + boxes[at].width / 2.0,
      y: boxes[at].y + boxes[at].height / 2.0,
    }
  })
}

test "a click on the middle of a dot doesn't go to its later neighbor's year" {
  set_time_limit(120s)
  (title, target) = each(("Five from three", 38), ("The stair", 71))
  tab = open_example(title)
  tab.resize(1280, 800)
  slide_to(tab, 300)
  dot = dots_of(tab).first_where(other => other.year == target) else panic("that year has no dot")
  click_in_window(tab, dot.x, dot.y)
  expect year(tab) == "Year {target}"
  if target == 38 {
    expect tab.texts(css(".caption")) == ["Year 38: A waterfall is half a meter high."]
  }
}

test "every dot of every example goes to its own year, by a click, a tap or the keys" {
  set_time_limit(300s)
  site = each(sites.Site.all)
  tab = open_example(site.title)
  tab.resize(1280, 800)
  slide_to(tab, 300)
  expect dots_of(tab).size > 2
  for dot in dots_of(tab) {
    click_in_window(tab, dot.x, dot.y)
    expect year(tab) == "Year {dot.year}"
  }

  // The mouse still rests on the last dot.
  tab.focus("Year")
  for dot in dots_of(tab) {
    press_keys(tab, ["tab", "enter"])
    expect year(tab) == "Year {dot.year}"
  }

  tab.resize(390, 740)
  for dot in dots_of(tab) {
    tap_in_window(tab, dot.x, dot.y)
    expect year(tab) == "Year {dot.year}"
  }
}

test "anywhere among close dots, the tooltip, a click and a tap are all for the nearest" {
  set_time_limit(300s)
  (width, height) = each((1280, 800), (390, 740))
  tab = open_example("Five from three")
  tab.resize(width, height)
  slide_to(tab, 60)
  dots = dots_of(tab)
  close = dots.filter(dot => 38 <= dot.year <= 45)
  expect close.size >= 3
  (left, right) = (close[0].x - 4.0, close[close.size - 1].x + 4.0)

  // This hops back and forth, so that the pointer comes from both sides.
  places = List.filled_by(17, hop => {
    x = left + (right - left) * F64(hop * 7 % 17) / 16.3
    nearest = dots.min_by(dot => (dot.x - x).abs()) else panic("there are dots")
    (x, nearest.y + F64(hop % 3), "Year {nearest.year}")
  })

  for (x, y, nearest) in places {
    point_in_window(tab, x, y)
    wait(1s)
    expect tab.texts(role(:tooltip)).map(tip => tip.cut(':').0) == [nearest]
  }

  for (x, y, nearest) in places {
    click_in_window(tab, x, y)
    expect year(tab) == nearest
  }

  // A mouse that rested on a dot would bring up that one's tooltip.
  tab.hover(css("h1"))
  for (x, y, nearest) in places {
    tap_in_window(tab, x, y)
    expect year(tab) == nearest
    wait(1s)
    expect tab.texts(role(:tooltip)).all(tip => tip.starts_with("{nearest}:"))
  }

  // A press that slips onto a neighbor isn't lost.
  slide_to(tab, 60)
  drag_in_window(tab, (close[1].x, close[1].y), (close[0].x, close[0].y))
  expect year(tab) == "Year 38"
}

test "a dot sits at its year along the slider" {
  set_time_limit(120s)
  tab = open_example("First bath")
  slide_to(tab, 125)
  dot = css(`.turning-points [aria-label="Year 45: A is deep enough for a bath."]`)
  expect tab.attribute(dot, "style") == "left: 15%;"
}
