import test_tabs { BoundingBox, BrowserTab, css, role, wait }
import ../visitor {
  click_in_window, drag_in_window, open_example, open_link, open_site, pieces_left, point_in_window,
  press_keys, shown_code, slide_to, slope, tap_in_window, year,
}

with test_tabs

test "the clock starts, pauses, stops at year 300, and can be watched again" {
  set_time_limit(120s)
  tab = open_example("First bath")
  tab.click("Start the clock")
  wait(730ms)
  tab.click("Pause")
  wait(1s)
  expect year(tab) == "Year 10"

  slide_to(tab, 298)
  tab.click("Go on")
  wait(1s)
  expect year(tab) == "Year 300"
  tab.click("Watch again")
  wait(100ms)
  expect year(tab) == "Year 1"
}

test "the water that's shown adds up, going forward or back" {
  set_time_limit(120s)
  tab = open_example("First bath")
  for target in [40, 7] {
    slide_to(tab, target)
    figures = tab.texts(css(".ledger b")).filter_map(text => text.replace(",", "").to_int())
    [entered, in_bath, elsewhere, left] = figures else panic("the line has four figures")
    expect entered == target * 520_000 and entered == in_bath + elsewhere + left
    expect 0 < in_bath + elsewhere < left
  }
}

test "a turning point's dot goes to the very year that it happened" {
  set_time_limit(120s)
  tab = open_example("First bath")
  slide_to(tab, 100)
  tab.click(css(`.turning-points [aria-label$="for a bath."]`))
  expect tab.texts(css(".caption")) == ["{year(tab)}: A is deep enough for a bath."]
  expect tab.count(css(".gauge.full")) == 1
  tab.press_in("Year", "left")
  expect tab.count(css(".gauge.full")) == 0 and not tab.has_text(css(".caption"), "deep enough")

  tab.click("Clear")
  expect tab.count(css(".turning-points button")) == 0
}

// A turning point's year, and where the middle of its dot is in the window.
data Dot { year: Int, x: F64, y: F64 }

fn dots_of(tab: BrowserTab) -> List<Dot> {
  boxes = tab.bounding_boxes(css(".turning-points button"))
  List.filled_by(boxes.size, at => {
    label = tab.name_of(css(".turning-points button:nth-child({at + 1})"))
    Dot {
      year: label.cut(':').0.replace("Year ", "").to_int() else panic("{label} has no year"),
      x: boxes[at].x + boxes[at].width / 2.0,
      y: boxes[at].y + boxes[at].height / 2.0,
    }
  })
}

test "a click on the middle of a dot doesn't go to its later neighbor's year" {
  set_time_limit(120s)
  (title, target) = each(("Five from three", 38), ("The stair", 71))
  tab = open_example(title)
  tab.resize(1280, 800)
  slide_to(tab, 300)
  dot = dots_of(tab).first_where(other => other.year == target) else panic("that year has no dot")
  click_in_window(tab, dot.x, dot.y)
  expect year(tab) == "Year {target}"
  if target == 38 {
    expect tab.texts(css(".caption")) == ["Year 38: A waterfall is half a meter high."]
  }
}

test "every dot of every example goes to its own year, by a click, a tap or the keys" {
  set_time_limit(300s)
  site = each(sites.Site.all)
  tab = open_example(site.title)
  tab.resize(1280, 800)
  slide_to(tab, 300)
  expect dots_of(tab).size > 2
  for dot in dots_of(tab) {
    click_in_window(tab, dot.x, dot.y)
    expect year(tab) == "Year {dot.year}"
  }

  // The mouse still rests on the last dot.
  tab.focus("Year")
  for dot in dots_of(tab) {
    press_keys(tab, ["tab", "enter"])
    expect year(tab) == "Year {dot.year}"
  }

  tab.resize(390, 740)
  for dot in dots_of(tab) {
    tap_in_window(tab, dot.x, dot.y)
    expect year(tab) == "Year {dot.year}"
  }
}

test "anywhere among close dots, the tooltip, a click and a tap are all for the nearest" {
  set_time_limit(300s)
  (width, height) = each((1280, 800), (390, 740))
  tab = open_example("Five from three")
  tab.resize(width, height)
  slide_to(tab, 60)
  dots = dots_of(tab)
  close = dots.filter(dot => 38 <= dot.year <= 45)
  expect close.size >= 3
  (left, right) = (close[0].x - 4.0, close[close.size - 1].x + 4.0)

  // This hops back and forth, so that the pointer comes from both sides.
  places = List.filled_by(17, hop => {
    x = left + (right - left) * F64(hop * 7 % 17) / 16.3
    nearest = dots.min_by(dot => (dot.x - x).abs()) else panic("there are dots")
    (x, nearest.y + F64(hop % 3), "Year {nearest.year}")
  })

  for (x, y, nearest) in places {
    point_in_window(tab, x, y)
    wait(1s)
    expect tab.texts(role(:tooltip)).map(tip => tip.cut(':').0) == [nearest]
  }

  for (x, y, nearest) in places {
    click_in_window(tab, x, y)
    expect year(tab) == nearest
  }

  // A mouse that rested on a dot would bring up that one's tooltip.
  tab.hover(css("h1"))
  for (x, y, nearest) in places {
    tap_in_window(tab, x, y)
    expect year(tab) == nearest
    wait(1s)
    expect tab.texts(role(:tooltip)).all(tip => tip.starts_with("{nearest}:"))
  }

  // A press that slips onto a neighbor isn't lost.
  slide_to(tab, 60)
  drag_in_window(tab, (close[1].x, close[1].y), (close[0].x, close[0].y))
  expect year(tab) == "Year 38"
}

test "a dot sits at its year along the slider, and its caption lasts forty years" {
  set_time_limit(120s)
  tab = open_example("First bath")
  slide_to(tab, 125)
  dot = css(`.turning-points [aria-label="Year 45: A is deep enough for a bath."]`)
  expect tab.attribute(dot, "style") == "left: 15%;"
  expect tab.texts(css(".caption")) == ["Year 86: A pool is a meter deep."]
  slide_to(tab, 126)
  expect tab.texts(css(".caption")).join("") == ""
}

test "two rings aren't said to share a pool while one's gauge shows none" {
  set_time_limit(120s)
  tab = open_example("Five from three")
  captions: List<(Int, Text)> = [
    (7, "Year 7: A pool covers B. A and B share one pool."),
    (41, "Year 38: A waterfall is half a meter high."),
    (42, "Year 42: A pool covers C. C and E share one pool."),
    (127, "Year 127: C and D share one pool."),
  ]
  for (target, expected) in captions {
    slide_to(tab, target)
    expect tab.texts(css(".caption")) == [expected]
    expect (tab.texts(css(".depth"))[2] == "0 cm") == (target < 42)
  }

  expect tab.count(css(`.turning-points [aria-label^="Year 41:"]`)) == 0
}

test "terraces that grew from pebbles say so, and the cut's legend explains a pebble" {
  set_time_limit(120s)
  tab = open_link("slope=thrift&pieces=pebble-1080-680-0-300_pebble-1320-680-0-300")
  expect tab.texts(css(".caption")) == ["All this grew from 2 pebbles. Slide back to see how."]
  expect tab.texts(css(".legend span"))[4..] == ["twig", "pebble"]
}

test "the last caption names one twig, or else the bare slope" {
  set_time_limit(120s)
  tab = open_example("First bath")
  slide_to(tab, 300)
  expect tab.texts(css(".caption")) == ["All this grew from 1 twig. Slide back to see how."]
  tab.click("Dry flank")
  slide_to(tab, 300)
  expect tab.texts(css(".caption")) == ["All this grew from the bare slope. Slide back to see how."]
}

fn caption_in(tab: BrowserTab, target: Int) -> Text {
  slide_to(tab, target)
  tab.texts(css(".caption")).join("")
}

test "a link with a twig in year 50 tells of it then, and counts it at the end" {
  set_time_limit(120s)
  tab = open_link(
    "slope=flank&pieces=twig-775-675-10-400_twig-1500-1210-0-300_twig-550-475-135-400-50"
  )
  expect tab.texts(css(".caption")) == ["All this grew from 3 twigs. Slide back to see how."]
  expect tab.texts(css(".depth")) == ["77 cm"] and tab.count(css(".verdict.won")) == 1
  expect visitor.pooled(tab) == "15,026,704"
  expect caption_in(tab, 50) == "Year 50: A twig is laid."
}

test "two twigs that are just alike are both told of, and each has a dot" {
  set_time_limit(120s)
  tab = open_link("slope=first&pieces=twig-1200-950-0-300-100_twig-1200-950-0-300-100")
  expect caption_in(tab, 100) == "Year 100: A twig is laid. A twig is laid."
  expect tab.count(css(`.turning-points [aria-label="Year 100: A twig is laid."]`)) == 2
}

test "a pebble that falls in a pool says so, and is still used up" {
  set_time_limit(120s)
  tab = open_link("slope=first&pieces=twig-1200-950-0-300_pebble-1200-800-0-300-100")
  expect caption_in(tab, 100) == "Year 100: A pebble falls in a pool, and changes nothing."
  expect pieces_left(tab) == "×1 ×0"
}

test "a year's mark is above its place on the slider, and a neighbor's doesn't cover it" {
  set_time_limit(120s)
  code = "twig-400-900-0-300-30_pebble-400-1200-0-300-31_twig-400-1500-0-300-31"
  tab = open_site("First bath")
  tab.visit("/?slope=first&pieces={code}")
  (width, height) = each((1280, 800), (320, 640))
  tab.resize(width, height)
  slide_to(tab, 0)
  tab.click("Cut")
  expect tab.count(css(".marks button")) == 2
  slider = tab.bounding_box("Year")
  for target in [30, 31] {
    label = "Change the pieces of year {target}"
    mark = tab.bounding_box(label)
    along = (mark.x + mark.width / 2.0 - slider.x - 8.0) / (slider.width - 16.0)
    expect (along * 300.0).is_near(F64(target), 0.5)
    expect mark.y + mark.height < slider.y + slider.height / 2.0

    click_in_window(tab, mark.x + mark.width / 2.0, mark.y + mark.height / 2.0)
    wait(1s)
    expect year(tab) == "Year {target}"
  }

  // The marks took up a piece's tool in place of Cut, and one goes when its last piece does.
  press_keys(tab, ["n", "backspace", "n", "backspace"])
  expect shown_code(tab) == "twig-400-900-0-300-30" and tab.count(css(".marks button")) == 1
}

// The line under the slider, after its heading.
fn count_shown(tab: BrowserTab) -> Text {
  line = tab.texts(css(".ledger"))[0]
  line.strip_prefix("Units of water: ") else panic("{line} has no heading")
}

fn count_in(tab: BrowserTab, target: Int) -> Text {
  slide_to(tab, target)
  count_shown(tab)
}

const first_bath_at_the_end =
  "156,000,000 came in = 7,027,556 in A + 1,027,272 in other pools + 147,945,172 left the slope"

test "a ring has its pool's water once its gauge shows 1 cm, and other pools are shown even at 0" {
  set_time_limit(120s)
  tab = open_example("First bath")
  expect count_shown(tab) == "0 came in = 0 in A + 0 in other pools + 0 left the slope"
  expect count_in(tab, 2)
    == "1,040,000 came in = 0 in A + 18,256 in other pools + 1,021,744 left the slope"
  expect tab.texts(css(".depth")) == ["0 cm"]
  expect count_in(tab, 3)
    == "1,560,000 came in = 23,855 in A + 0 in other pools + 1,536,145 left the slope"
  expect count_in(tab, 300) == first_bath_at_the_end
}

test "the rings' figures come in the order of their letters, going forward or back" {
  set_time_limit(120s)
  tab = open_example("The stair")
  expect count_in(tab, 1)
    == "520,000 came in = 0 in A + 0 in B + 12,563 in C + 24,842 in other pools + 482,595 left the slope"
  expect count_in(tab, 300)
    == "156,000,000 came in = 2,461,805 in A + 1,835,926 in B + 1,100,626 in C + 758,110 in other pools + 149,843,533 left the slope"
  expect count_in(tab, 100)
    == "52,000,000 came in = 377,861 in A + 885,930 in B + 600,963 in C + 66,179 in other pools + 50,069,067 left the slope"
}

test "a ring has a figure even if its pool is too shallow for a bath" {
  set_time_limit(120s)
  tab = open_example("Two valleys")
  expect count_in(tab, 100)
    == "52,000,000 came in = 828,435 in A + 26,172 in B + 386,468 in other pools + 50,758,925 left the slope"
  expect tab.texts(css(".depth"))[1] == "5 cm"
  expect count_in(tab, 300)
    == "156,000,000 came in = 5,656,031 in A + 2,683,817 in B + 3,092,494 in other pools + 144,567,658 left the slope"
}

test "a link's ring gets its figure in the year that a pool covers it" {
  set_time_limit(120s)
  tab = open_link(
    "slope=flank&pieces=twig-775-675-10-400_twig-1500-1210-0-300_twig-550-475-135-400-50"
  )
  expect count_shown(tab).contains("= 1,300,834 in A + 13,725,870 in other pools +")
  expect count_in(tab, 120).contains("= 0 in A + 2,334,890 in other pools +")
  expect count_in(tab, 121).contains("= 17,158 in A + 2,343,604 in other pools +")
}

test "the figures are those of the pieces on show, straight after a change, an Undo or a Redo" {
  set_time_limit(300s)
  tab = open_example("First bath")
  before = count_in(tab, 100)
  expect before.contains("= 1,945,251 in A + 63,752 in other pools +")
  tab.click(css("#twig"))
  tab.press_in(slope, "enter")
  expect pieces_left(tab) == "×0 ×1" and count_shown(tab) == before
  expect count_in(tab, 101).contains("= 1,981,653 in A + 65,066 in other pools +")
  expect count_in(tab, 300).contains("= 7,065,873 in A + 1,188,181 in other pools +")

  tab.click("Undo")
  expect count_shown(tab) == before
  expect count_in(tab, 101).contains("= 1,981,653 in A + 65,342 in other pools +")
  expect count_in(tab, 300) == first_bath_at_the_end
  tab.click("Redo")
  expect count_shown(tab) == before
  expect count_in(tab, 101).contains("= 1,981,653 in A + 65,066 in other pools +")

  tab.click("Two valleys")
  expect count_shown(tab) == "0 came in = 0 in A + 0 in B + 0 in other pools + 0 left the slope"
}

test "the open slope has one figure for all that's pooled" {
  set_time_limit(120s)
  tab = open_example("Open slope")
  expect count_in(tab, 300)
    == "156,000,000 came in = 22,914,067 pooled + 133,085,933 left the slope"
}

test "a pool that covers several rings is counted once, and names them all" {
  set_time_limit(120s)
  tab = open_example("Five from three")
  expect count_in(tab, 42)
    == "21,840,000 came in = 506,618 in A and B + 291,792 in C and E + 85,796 in D + 3,936 in other pools + 20,951,858 left the slope"
  expect count_in(tab, 300)
    == "156,000,000 came in = 5,016,988 in A and B + 3,898,747 in C, D and E + 1,106,428 in other pools + 145,977,837 left the slope"
}

// Checks that all of the line is in view, with each figure beside its words, and returns where the
// slope and the slider are.
fn check_layout(tab: BrowserTab, width: Int, height: Int) -> (BoundingBox, BoundingBox) {
  tab.resize(width, height)
  (room, panel) = (tab.bounding_box(css(".ledger-room")), tab.bounding_box(css(".site")))
  for term in tab.bounding_boxes(css(".ledger span")) {
    expect term.height < 20.0
    expect room.x <= term.x and term.x + term.width <= room.x + room.width
    expect room.y <= term.y and term.y + term.height <= room.y + room.height
  }

  whole = tab.bounding_box(css("main"))
  expect panel.y <= whole.y and whole.y + whole.height <= panel.y + panel.height
  expect not tab.overflows_horizontally(css("html"))
  (tab.bounding_box(slope), tab.bounding_box("Year"))
}

test "the slope and the slider stay still as the figures grow, and none of the line is cut off" {
  set_time_limit(300s)
  tab = open_example(each("The stair", "Five from three"))
  windows = [(1280, 800), (360, 740), (320, 640), (897, 545), (960, 600), (1280, 720), (844, 340)]
  places = windows.map(((width, height)) => check_layout(tab, width, height))
  for target in [1, 42, 300] {
    slide_to(tab, target)
    expect windows.map(((width, height)) => check_layout(tab, width, height)) == places
  }
}
