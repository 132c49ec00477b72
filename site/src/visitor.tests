// Steps that the page tests share.
import test_tabs { BrowserTab, TestColor, css, open_tab, wait }
import ./paint/camera { Spot }
import ./rules/point { Point }
import ./rules/sites { Site }

pub const slope = css("#slope")
const main_area = css("main")

pub fn open_site(title: Str) -> BrowserTab {
  tab = open_tab("/")
  tab.set_frame_rate(4)
  tab.click(title)
  tab
}

// Opens a site, and has it lay its example.
pub fn open_example(title: Str) -> BrowserTab {
  tab = open_site(title)
  tab.click(if title == "Open slope" { "Lay an example" } else { "Show me a way" })
  tab
}

// Opens a link, and waits for its three centuries to pass.
pub fn open_link(query: Str) -> BrowserTab {
  tab = open_tab("/?{query}")
  tab.set_frame_rate(4)
  wait(1s)
  tab
}

pub fn site_shown(tab: BrowserTab) -> Text {
  tab.texts(css(`[role="tab"][aria-selected="true"]`)).join("")
}

pub fn year(tab: BrowserTab) -> Text { tab.texts(css(".year")).join("") }

// All the standing water that the line under the slider counts, in the baths and elsewhere.
pub fn pooled(tab: BrowserTab) -> Text {
  figures = tab.texts(css(".ledger b"))
  figures[1..figures.size - 1]
    .sum(figure => figure.replace(",", "").to_int() else panic("{figure} isn't a number"))
    .with_commas()
}

pub fn slide_to(tab: BrowserTab, target: Int) {
  tab.type("Year", "{target}")
  wait(1s)
}

// Presses keys wherever the focus is. `press("+")` doesn't reach the page as that key, though these
// two steps do.
pub fn press_keys(tab: BrowserTab, keys: [Str], times: Int = 1) {
  for _ in 0..times {
    for key in keys {
      tab.key_down(key)
      tab.key_up(key)
    }
  }
}

pub fn press_on_slope(tab: BrowserTab, keys: [Str], times: Int = 1) {
  tab.focus(slope)
  press_keys(tab, keys, times: times)
}

// Goes back to year 0, and moves the first piece by these arrow keys.
pub fn nudge_first(tab: BrowserTab, keys: [Str]) {
  press_on_slope(tab, ["t", "escape", "n"] + keys)
}

// Where a spot of the picture is on the canvas, in the screen's pixels.
fn on_screen(tab: BrowserTab, spot: Spot) -> Spot {
  zoom = tab.bounding_box(slope).width / camera.width
  Spot { x: spot.x * zoom, y: spot.y * zoom }
}

pub fn color_of(tab: BrowserTab, canvas: Str, spot: Spot) -> TestColor {
  pixel = on_screen(tab, spot)
  tab.color_at(canvas, pixel.x, pixel.y)
}

// Where a point of a site's bare slope is in the picture.
pub fn spot_of(site: Site, x: F64, y: F64) -> Spot {
  camera.on_surface(sites.bedrock(site), Point { x, y })
}

pub fn point_to(tab: BrowserTab, spot: Spot) {
  pixel = on_screen(tab, spot)
  tab.point_at(slope, pixel.x, pixel.y)
}

// Presses at `from` and moves to `to`, without letting go.
pub fn begin_drag(tab: BrowserTab, from: Spot, to: Spot) {
  point_to(tab, from)
  tab.pointer_down()
  point_to(tab, to)
}

pub fn drag(tab: BrowserTab, from: Spot, to: Spot) {
  begin_drag(tab, from, to)
  tab.pointer_up()
}

pub fn click_at(tab: BrowserTab, spot: Spot) { drag(tab, spot, spot) }

// These four take the window's pixels, and go to whichever element is on top there.
pub fn point_in_window(tab: BrowserTab, x: F64, y: F64) {
  whole = tab.bounding_box(main_area)
  tab.point_at(main_area, x - whole.x, y - whole.y)
}

pub fn click_in_window(tab: BrowserTab, x: F64, y: F64) {
  point_in_window(tab, x, y)
  tab.pointer_down()
  tab.pointer_up()
}

pub fn drag_in_window(tab: BrowserTab, from: (F64, F64), to: (F64, F64)) {
  point_in_window(tab, from.0, from.1)
  tab.pointer_down()
  point_in_window(tab, to.0, to.1)
  tab.pointer_up()
}

pub fn tap_in_window(tab: BrowserTab, x: F64, y: F64) {
  whole = tab.bounding_box(main_area)
  tab.finger_down(main_area, x - whole.x, y - whole.y)
  tab.finger_up()
}

// How many twigs and pebbles are left, such as "×2 ×1".
pub fn pieces_left(tab: BrowserTab) -> Text { tab.texts(css(".segmented small")).join(" ") }

// Nothing else on the slope's upper canvas is solid and dark.
pub fn is_piece_color(shown: TestColor) -> Bool { shown.a == 255 and shown.g < 180 }

// Whether a twig or a pebble is drawn just above this spot.
pub fn shows_piece(tab: BrowserTab, spot: Spot) -> Bool {
  wait(300ms)
  is_piece_color(color_of(tab, slope, spot.moved(0.0, -6.0)))
}

// The pieces on show, as Share writes them.
pub fn shown_code(tab: BrowserTab) -> Text {
  tab.click("Share")
  link = tab.copied() else panic("Share copied nothing")
  link.cut_text("&pieces=").1 else panic("the link has no pieces")
}
