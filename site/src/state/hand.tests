import test_tabs { BrowserTab, css, wait }
import ../paint/camera
import ../rules/history
import ../visitor {
  begin_drag, click_at, click_in_window, drag, drag_in_window, is_piece_color, nudge_first,
  open_example, open_link, open_site, pieces_left, press_keys, press_on_slope, shown_code, slide_to,
  slope, spot_of, year,
}

with test_tabs

const first_twig = "twig-1200-950-0-300"
const later_twig = "twig-1200-940-0-300-100"
const both = "{first_twig}_{later_twig}"

// The year, the pooled units and A's depth.
fn figures(tab: BrowserTab) -> (Text, Text, Text) {
  (year(tab), visitor.pooled(tab), tab.texts(css(".depth"))[0])
}

fn tool_of(tab: BrowserTab) -> Text {
  tab.texts(css(`.segmented [aria-pressed="true"]`))[0].cut(' ').0
}

// First bath's example, with a second twig just laid in year 100.
fn tended() -> BrowserTab {
  tab = open_example("First bath")
  slide_to(tab, 100)
  expect figures(tab) == ("Year 100", "2,009,003", "95 cm")
  tab.click(css("#twig"))
  tab.press_in(slope, "enter")
  tab
}

test "a twig that's laid in year 100 keeps the page there, and later years grow anew" {
  set_time_limit(300s)
  tab = tended()
  expect figures(tab) == ("Year 100", "2,009,003", "95 cm")
  expect tab.texts(css(".caption")) == ["Year 100: A twig is laid."]
  expect shown_code(tab) == both and pieces_left(tab) == "×0 ×1"
  slide_to(tab, 0)
  expect pieces_left(tab) == "×0 ×1"
  slide_to(tab, 101)
  expect figures(tab).1 == "2,046,719"
  slide_to(tab, 300)
  expect figures(tab) == ("Year 300", "8,254,054", "171 cm")
  expect tab.texts(css(`[role="tab"]:has(.tick)`)) == ["First bath ✓"]

  tab.reload()
  expect year(tab) == "Year 0" and tab.count(css(".marks button")) == 1
  tab.click("Change the pieces of year 100")
  wait(1s)
  expect year(tab) == "Year 100"
  press_keys(tab, ["n", "right"])
  expect shown_code(tab) == "{first_twig}_twig-1225-940-0-300-100"
}

test "keys hold only the year's pieces, and Undo and Redo go to the year that they change" {
  set_time_limit(300s)
  tab = tended()
  slide_to(tab, 0)
  tab.press_in(slope, "right")
  expect shown_code(tab) == both
  press_on_slope(tab, ["n", "n", "right"])
  expect shown_code(tab) == "twig-1225-950-0-300_{later_twig}"
  slide_to(tab, 300)
  expect figures(tab).2 == "184 cm"

  tab.click("Undo")
  expect year(tab) == "Year 0" and shown_code(tab) == both
  tab.click("Undo")
  wait(1s)
  expect figures(tab) == ("Year 100", "2,009,003", "95 cm") and shown_code(tab) == first_twig
  expect not tab.has_text(css(".caption"), "twig")
  tab.click("Redo")
  expect year(tab) == "Year 100" and shown_code(tab) == both
}

test "Twig and Pebble stop the clock where it is, and running or sliding takes up Cut again" {
  set_time_limit(120s)
  tab = open_site("First bath")
  tab.click("Start the clock")
  wait(730ms)
  tab.press("p")
  wait(1s)
  expect year(tab) == "Year 10" and tool_of(tab) == "Pebble"
  for target in [11, 10] {
    slide_to(tab, target)
    expect tool_of(tab) == "Cut"
  }

  tab.press("t")
  expect year(tab) == "Year 10" and tool_of(tab) == "Twig"
  tab.click("Go on")
  expect tool_of(tab) == "Cut"
  tab.click("Pause")
  expect year(tab) == "Year 10" and tool_of(tab) == "Cut"
  slide_to(tab, 0)
  expect tool_of(tab) == "Twig"
}

test "a piece can be laid in year 299, and in year 300 the tools go to year 0" {
  set_time_limit(120s)
  tab = open_link("slope=first&pieces=")
  slide_to(tab, 299)
  press_on_slope(tab, ["t", "enter"])
  expect year(tab) == "Year 299" and shown_code(tab) == "twig-1200-900-0-300-299"
  slide_to(tab, 300)
  tab.press("p")
  expect year(tab) == "Year 0" and tool_of(tab) == "Pebble"
}

test "nothing is laid in a year that the page is only passing through" {
  set_time_limit(120s)
  tab = open_site("First bath")
  tab.type("Year", "60")
  press_on_slope(tab, ["t", "enter"])
  click_at(tab, spot_of(:first, 4.0, 12.0))
  expect year(tab) != "Year 60" and shown_code(tab) == ""
  wait(1s)
  tab.press_in(slope, "enter")
  expect shown_code(tab) == "twig-1200-900-0-300-60"
}

test "a pointer holds only the year's pieces, and a drag ends with its year" {
  set_time_limit(120s)
  (here, there) = (spot_of(:open, 4.0, 12.0), spot_of(:open, 4.0, 16.0))
  tab = open_site("Open slope")
  tab.click("Clear")
  tab.press("p")
  click_at(tab, here)
  slide_to(tab, 5)
  tab.press("t")
  drag(tab, here, there)
  laid = plan.from_code(:open, shown_code(tab)) else panic("Share's code is sound")
  expect laid.pieces.map(other => (other.kind, other.year)) == [(:pebble, 0), (:twig, 5)]
  expect laid.pieces[0] == Piece { kind: :pebble, x: 400, y: 1200 }

  begin_drag(tab, spot_of(:open, 18.0, 12.0), there)
  tab.type("Year", "0")
  tab.pointer_up()
  expect shown_code(tab) == laid.code()
}

test "a pebble that fell in a pool can be dragged out of it in its year" {
  set_time_limit(120s)
  code = "{first_twig}_pebble-1200-800-0-300-100"
  tab = open_link("slope=first&pieces={code}")
  surface = history.grow(history.coded(:first, code), year: 100)[100].surface
  slide_to(tab, 100)
  tab.press("p")
  drag(tab, camera.on_surface(surface, Point { x: 12.0, y: 8.0 }), spot_of(:first, 2.0, 8.0))
  expect tab.texts(css(".caption")) == ["Year 100: A pebble is laid."]
    and pieces_left(tab) == "×1 ×0"
}

test "a pebble on a pool is moved by its lower half, and no other is laid" {
  set_time_limit(120s)
  tab = open_link("")
  tab.resize(1280, 800)
  slide_to(tab, 200)
  tab.click(css("#pebble"))
  click_in_window(tab, 600.0, 400.0)
  expect tab.has_text(css(".caption"), "A pebble falls in a pool")
  drag_in_window(tab, (600.0, 413.0), (400.0, 560.0))
  expect pieces_left(tab) == "×5 ×10"
  expect tab.texts(css(".caption")) == ["Year 200: A pebble is laid."]
}

test "with none left, a pebble on a pool is moved by either half" {
  set_time_limit(120s)
  tab = open_link("slope=first&pieces={first_twig}_pebble-1080-640-0-300-200")
  tab.resize(1280, 800)
  tab.click("Change the pieces of year 200")
  drag_in_window(tab, (409.0, each(253.0, 262.0)), (300.0, 500.0))
  expect not tab.has_text(css("body"), "You have no pebbles left.")
  expect tab.texts(css(".caption")) == ["Year 200: A pebble is laid."]
}

// Every fourth pixel near a spot that shows a piece.
fn pixels_of_piece(tab: BrowserTab, near: camera.Spot) -> List<(F64, F64)> {
  wait(300ms)
  zoom = tab.bounding_box(slope).width / camera.width
  (left, top) = ((near.x * zoom).floor() - 19.5, (near.y * zoom).floor() - 13.5)
  List
    .filled_by(110, at => (left + F64(at % 11 * 4), top + F64(at / 11 * 4)))
    .filter(((x, y)) => is_piece_color(tab.color_at(slope, x, y)))
}

test "a mouse or a finger on any pixel of a piece holds it, on water, turf or over the edge" {
  set_time_limit(300s)
  (code, x, y) = each(
    ("pebble-1040-780-0-300-60", 10.4, 7.8),
    ("twig-1040-780-0-100-60", 10.4, 7.8),
    ("pebble-400-1200-0-300", 4.0, 12.0),
    ("pebble-700-2000-0-300", 7.0, 20.0),
    ("twig-50-1200-0-400", -0.8, 11.7),
    ("twig-700-2000-90-400", 7.0, 21.0),
  )
  laid = history.coded(:first, "{first_twig}_{code}")
  target = laid.pieces[1]
  tab = open_site("First bath")
  tab.visit("/?slope=first&pieces={laid.code()}")
  slide_to(tab, target.year)

  // There's one of the other kind left, which a miss would lay.
  tab.press(if target.kind == :twig { "p" } else { "t" })
  surface = history.grow(laid, year: target.year)[target.year].surface
  pixels = pixels_of_piece(tab, camera.on_surface(surface, Point { x, y }))
  expect pixels.size >= 10
  for at, (across, down) in pixels {
    if at % 2 == 0 {
      tab.point_at(slope, across, down)
      tab.pointer_down()
      tab.pointer_up()
    } else {
      tab.finger_down(slope, across, down)
      tab.finger_up()
    }

    expect tab.is_enabled("Remove")
  }

  expect shown_code(tab) == laid.code()
}

test "Clear and an example replace every year's pieces, and Undo goes to the earliest" {
  set_time_limit(120s)
  (button, code, earliest) = each(("Clear", "", 0), ("Show me a way", first_twig, 9))
  mixed = "pebble-400-900-0-300-20_{first_twig}_twig-400-1200-0-300-9"
  tab = open_site("First bath")
  tab.visit("/?slope=first&pieces={mixed}")
  slide_to(tab, 30)
  tab.click(button)
  expect year(tab) == "Year 0" and shown_code(tab) == code
  tab.click("Undo")
  wait(1s)
  expect year(tab) == "Year {earliest}" and shown_code(tab) == mixed
}

test "a tab that's tending a year hears of another tab's later piece, and loses neither" {
  set_time_limit(120s)
  (first, second) = (open_site("First bath"), open_site("First bath"))
  for (tab, target) in [(first, 12), (second, 7)] {
    slide_to(tab, target)
    tab.press("t")
  }

  first.press_in(slope, "enter")
  expect year(second) == "Year 0"
  slide_to(second, 7)
  press_on_slope(second, ["t", "enter"])
  expect shown_code(first) == "twig-1200-900-0-300-12_twig-1200-940-0-300-7"
}

const used_up = "twig-1200-940-0-300-100_twig-1200-950-0-300-50_pebble-900-400-0-300"

test "with none left, the advice names the earliest year that has one, unless this year has" {
  set_time_limit(120s)
  (target, key, advice) = each(
    (0, "t", "You have no twigs left. Go to year 50 to move or remove one."),
    (200, "t", "You have no twigs left. Go to year 50 to move or remove one."),
    (100, "t", "You have no twigs left. Drag one that you've laid, or remove it."),
    (100, "p", "You have no pebbles left. Go to year 0 to move or remove one."),
  )
  tab = open_link("slope=first&pieces={used_up}")
  slide_to(tab, target)
  press_on_slope(tab, [key, "enter"])
  expect tab.is_visible(advice) and shown_code(tab) == used_up
}

test "on the way to the slider's year, a click gets the advice for that year" {
  set_time_limit(120s)
  tab = open_site("First bath")
  tab.visit("/?slope=first&pieces={used_up}")
  tab.type("Year", "100")
  tab.press_in(slope, "t")
  click_at(tab, spot_of(:first, 4.0, 12.0))
  expect year(tab) != "Year 100"
  expect tab.is_visible("You have no twigs left. Drag one that you've laid, or remove it.")
}

const turf_twig = "twig-400-1200-0-300"
const turf_pebble = "pebble-400-1200-0-300"

test "where a twig and a pebble overlap, a click holds the one that was laid last" {
  set_time_limit(120s)
  (under, on_top) = each((turf_pebble, turf_twig), (turf_twig, turf_pebble))
  tab = open_link("slope=first&pieces={under}_{on_top}")
  tab.click(css("#twig"))
  click_in_window(tab, 202.0, 395.0)
  tab.click("Remove")
  expect shown_code(tab) == under
}

test "a click on the turf just below a twig holds it, and one a little lower lays another" {
  set_time_limit(120s)
  tab = open_link("slope=first&pieces={turf_twig}")
  tab.click(css("#twig"))
  click_in_window(tab, 200.0, 417.0)
  expect tab.is_enabled("Remove") and shown_code(tab) == turf_twig
  click_in_window(tab, 200.0, 425.0)
  expect pieces_left(tab) == "×0 ×1" and shown_code(tab).starts_with("{turf_twig}_twig-")
}

test "an Undo or a Redo that changes only the order of laying stays in its year" {
  set_time_limit(120s)
  pebble = "{turf_pebble}-20"
  tab = open_link("slope=first&pieces=twig-1225-950-0-300_{pebble}")
  nudge_first(tab, ["left"])
  tab.visit("/?slope=first&pieces={pebble}_{first_twig}")
  slide_to(tab, 150)
  tab.click("Undo")
  expect year(tab) == "Year 150" and shown_code(tab) == "{first_twig}_{pebble}"
  tab.click("Redo")
  expect year(tab) == "Year 150" and shown_code(tab) == "{pebble}_{first_twig}"
}
