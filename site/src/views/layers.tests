import test_tabs { BrowserTab, css }
import ../paint/camera { Spot }
import ../rules/cut
import ../rules/examples { example }
import ../rules/grid
import ../rules/history { Snapshot }
import ../rules/piece { Kind, Piece }
import ../rules/plan { Plan }
import ../rules/point { Point }
import ../visitor {
  click_at, drag, open_example, open_link, open_site, pieces_left, press_on_slope, slide_to,
  spot_of,
}

with test_tabs

// First bath's ring, its bare slope, and the cells of the cut that it starts with.
const ring = Point { x: 12.0, y: 8.6 }
const bare = sites.bedrock(:first)
const line = cut.through(ring).cells()

// How many cells along that cut a twig from year 0 is.
fn step_of_twig(start: Snapshot) -> Int {
  line.find_where(cell => start.ground[cell] > bare[cell]) else panic("it misses the twig")
}

fn stories(tab: BrowserTab) -> List<Text> { tab.texts(css(".story")) }

// Each story's figure for its "stone" or its "water", in centimeters.
fn figures_of(tab: BrowserTab, stuff: Str) -> List<Int> {
  stories(tab).map(story => {
    words = story.cut_text(" cm of {stuff}").0.split(' ').list()
    words.last()?.to_int() else panic("{story} has no figure for its {stuff}")
  })
}

fn color_in_cut(tab: BrowserTab, spot: Spot) -> List<Int> {
  zoom = tab.bounding_box(css("#layers")).width / section.width
  shown = tab.color_at(css("#layers"), spot.x * zoom, spot.y * zoom)
  [Int(shown.r), Int(shown.g), Int(shown.b)]
}

test "the cut shows the twig, its stone and its pool, as they were in the slider's year" {
  set_time_limit(120s)
  tab = open_example("First bath")
  years = history.grow(example(:first))
  twig = step_of_twig(years[0].value)
  (rim, floor) = (line[twig], line[twig - 3])

  for year in [300, 80] {
    slide_to(tab, year)
    frame = Frame(line, bare, years[year].value)
    expect color_in_cut(tab, frame.spot(twig, bare[rim] + 500)) == [122, 52, 16]
    level = years[year].surface[floor]
    expect color_in_cut(tab, frame.spot(twig - 3, level - 500)) == [58, 196, 208]
    expect color_in_cut(tab, frame.spot(twig - 3, level + 500)) == [0, 0, 0]
    stone = color_in_cut(tab, frame.spot(twig, years[year - 40].ground[rim]))
    expect stone[0] > 180 and (stone[2] > 190) == (year == 300)

    stone_cm = (years[year].ground[rim] - years[0].ground[rim]) / 100
    expect tab.has_text(css("ol"), "Grew on a twig. It has {stone_cm} cm of stone")
  }
}

test "a rim's story gives its pool's depth as today's, apart from how long it has been wet" {
  set_time_limit(120s)
  tab = open_example("First bath")
  slide_to(tab, 300)
  expect tab.texts(css(".story"))[0]
    == "Grew on a twig. It has 177 cm of stone, laid fastest in years 0 to 10. "
      + "It holds 185 cm of water now. Water has stood there since year 1."
}

test "the legend names each kind of piece, in the color that the cut draws it in" {
  set_time_limit(120s)
  kind = each(Kind.all)
  tab = open_site("First bath")
  tab.click(css("#{kind.name}"))
  click_at(tab, spot_of(:first, ring.x, ring.y))

  start = history.grow(Plan(:first, [Piece(kind, ring)]), year: 0)[0].value
  top = line.find(grid.cell_at(ring)) else panic("the cut goes through the ring")
  drawn = color_in_cut(tab, Frame(line, bare, start).spot(top, bare[line[top]] + 500))
  swatch = "--swatch: #{drawn.map(part => part.hex(2)).join("")};"
  expect tab.texts(css(".legend span")).has(kind.name)
  expect tab.attribute(css(".legend span", text: kind.name), "style") == swatch
}

test "the legend keeps twig and pebble on one line" {
  set_time_limit(120s)
  tab = open_example("The stair")
  for (width, height) in [(1280, 800), (360, 740), (320, 640), (1000, 700), (1920, 1080)] {
    tab.resize(width, height)
    [twig, pebble] = tab.bounding_boxes(css(".legend .piece")) else panic("there are two kinds")
    expect twig.y == pebble.y and twig.x + twig.width < pebble.x
  }
}

test "a click or a drag moves the cut, and lays nothing" {
  set_time_limit(120s)
  tab = open_example("First bath")
  tab.click("Cut")
  click_at(tab, spot_of(:first, 2.0, 5.0))
  slide_to(tab, 40)
  expect pieces_left(tab) == "×1 ×1"
  expect tab.is_visible("This cut crosses no pool's rim. Click on one to read its story.")
  tab.press("t")
  expect tab.has_text(css("aside"), "Take up Cut, and click on one to read its story.")
  tab.press("c")
  drag(tab, spot_of(:first, 12.2, 12.0), spot_of(:first, 11.8, 6.0))
  expect tab.has_text(css("ol"), "Grew on a twig.")
}

test "the arrow keys move the cut off a twig, and the drawing follows" {
  set_time_limit(120s)
  tab = open_example("First bath")
  tab.click("Cut")
  start = history.grow(example(:first), year: 0)[0].value
  twig = step_of_twig(start)
  wood = Frame(line, bare, start).spot(twig, bare[line[twig]] + 500)
  expect color_in_cut(tab, wood) == [122, 52, 16]

  press_on_slope(tab, ["right"], times: 8)
  expect color_in_cut(tab, wood) != [122, 52, 16]
  test_tabs.wait(300ms)
  expect visitor.color_of(tab, visitor.slope, spot_of(:first, 14.0, 5.35)).r == 255
}

test "the cut has the stone of a decade that isn't over yet" {
  set_time_limit(120s)
  tab = open_example("First bath")
  slide_to(tab, 19)
  years = history.grow(example(:first), year: 19)
  rim = line.max_by(cell => years[19].ground[cell] - years[10].ground[cell])
    else panic("it's empty")
  frame = Frame(line, bare, years[19].value)
  newest = frame.spot(line.find(rim) else panic("it's on the cut"), years[13].ground[rim])
  expect color_in_cut(tab, newest) == [214, 142, 84]
}

test "the cut shows a later piece in its own color between the layers, from its year on" {
  set_time_limit(300s)
  (kind, color) = each((Kind.twig, [122, 52, 16]), (Kind.pebble, [133, 140, 148]))
  code = "twig-1200-950-0-300_{kind.name}-1200-940-0-300-100"
  tab = open_link("slope=first&pieces={code}")

  // On so sharp a peak, a twig is only a few pixels wide unless the window is large.
  tab.resize(1700, 950)
  years = history.grow(history.coded(:first, code))
  step = step_of_twig(years[0].value)
  (rim, floor) = (line[step], line[step - 1])
  bed = years[100].ground[rim] - years[100].lifts[rim]
  expect tab.has_text(css("ol"), "Grew on a twig. A {kind.name} raised it in year 100. It has")

  for year in [300, 100, 99] {
    slide_to(tab, year)
    frame = Frame(line, bare, years[year].value)
    expect color_in_cut(tab, frame.spot(step, bare[rim] + 500)) == [122, 52, 16]
    expect color_in_cut(tab, frame.spot(step, bed - 3000))[0] > 180
    expect (color_in_cut(tab, frame.spot(step, bed + 300)) == color) == (year >= 100)
    if year == 300 {
      expect color_in_cut(tab, frame.spot(step, bed + 5000))[0] > 180
    }

    // The piece reaches over the pool too, where it raised nothing.
    at_wall = frame.spot(step - 1, years[100].ground[floor] + 700)
    expect color_in_cut(tab, at_wall.moved(-2.0, 0.0)) == [58, 196, 208]
  }
}

test "a cut through the wide part of a bath's dam tells of that dam" {
  set_time_limit(120s)
  tab = open_example("Two valleys")
  slide_to(tab, 150)
  press_on_slope(tab, ["left"], times: 6)
  expect tab.texts(css("ol b")).first() == "1"
  expect stories(tab)[0]
    == "Grew where a twig's pool spilled. It has 71 cm of stone, laid fastest in years 20 to 30. "
      + "It holds 65 cm of water now. Water has stood there since year 22."
  slide_to(tab, 300)
  expect figures_of(tab, "water") == [128, 59, 35, 20] and figures_of(tab, "stone")[0] == 133
}

test "a dam on two twigs that lie side by side has a story" {
  set_time_limit(120s)
  tab = open_link("slope=first&pieces=twig-1200-950-0-300_twig-1200-985-0-300")
  slide_to(tab, 20)
  press_on_slope(tab, ["left"], times: 5)
  expect stories(tab) == [
    "Grew on a twig. It has 16 cm of stone, laid fastest in years 10 to 20. "
      + "It holds 25 cm of water now. Water has stood there since year 1.",
  ]
}

test "the banks above First bath's pools have no stories" {
  set_time_limit(120s)
  tab = open_example("First bath")
  slide_to(tab, 300)
  expect figures_of(tab, "water") == [185, 48, 24]
}

// The stories in each of these years, which don't depend on the order of First bath's two pieces.
fn stories_either_way(first: Str, second: Str, steps_right: Int, years: [Int]) -> List<List<Text>> {
  told = ["{first}_{second}", "{second}_{first}"].map(code => {
    tab = open_link("slope=first&pieces={code}")
    press_on_slope(tab, ["right"], times: steps_right)
    years.map(year => {
      slide_to(tab, year)
      stories(tab)
    })
  })

  expect told[0] == told[1]
  told[0]
}

test "a twig's pool isn't put down to a pebble that it drowned later" {
  set_time_limit(300s)
  told = stories_either_way("pebble-950-560-0-300", "twig-1200-950-0-300", 8, [50, 100, 300])
  for at, (stone, water) in [(38, 33), (78, 73), (152, 148)] {
    expect told[at][0].starts_with("Grew where a twig's pool spilled. It has {stone} cm of stone")
    expect told[at][0].contains("It holds {water} cm of water")
  }
}

test "a rim on a pebble isn't said to have grown on the twig under that" {
  set_time_limit(300s)
  told = stories_either_way("twig-1200-950-0-300", "pebble-1200-950-0-300", 0, [20, 100, 300])
  expect told[0] == [
    "Grew on a pebble. It has 13 cm of stone, laid fastest in years 10 to 20. "
      + "It holds 29 cm of water now. Water has stood there since year 1.",
  ]
  expect told.all(in_year => in_year[0].starts_with("Grew on a pebble. "))
}

test "rims are put down to a pebble's pool, an overflow, quick water or a later twig" {
  set_time_limit(120s)
  tab = open_link("slope=first&pieces=pebble-1200-760-0-300_twig-1200-950-0-300-20")
  press_on_slope(tab, ["left"], times: 8)
  [first, _, third, fourth] = stories(tab) else panic("there are four stories")
  expect first
    == "Grew where a pebble's pool spilled. It has 60 cm of stone, laid fastest in years 150 to 160. "
      + "It holds 45 cm of water now. Water has stood there since year 135."
  expect third.starts_with("Grew in the overflow of the pool above.")
  expect third.ends_with("It last grew in year 279.")
  expect fourth.starts_with("Rose by itself in quick water.")

  press_on_slope(tab, ["right"], times: 4)
  [_, _, last] = stories(tab) else panic("there are three stories")
  expect last.starts_with("A twig raised it in year 20. It has 63 cm of stone")
}

fn only_story_in(tab: BrowserTab, year: Int) -> Text {
  slide_to(tab, year)
  [story] = stories(tab) else panic("there's one story")
  story
}

test "a site's cut outlasts a look at another site, but not a reload" {
  set_time_limit(120s)
  tab = open_example("First bath")
  slide_to(tab, 60)
  press_on_slope(tab, ["left"], times: 8)
  for title in ["The stair", "First bath"] { tab.click(title) }
  expect only_story_in(tab, 60)
    .starts_with("Grew where a twig's pool spilled. It has 53 cm of stone")
  tab.reload()
  expect only_story_in(tab, 60).starts_with("Grew on a twig. It has 70 cm of stone")
}
