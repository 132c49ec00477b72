// Steps that the page tests share.
import test_tabs { BrowserTab, TestColor, css, open_tab, wait }
import ./paint/camera { Spot }
import ./rules/point { Point }
import ./rules/sites { Site }

pub const slope = css("#slope")

pub fn open_site(title: Str) -> BrowserTab {
  tab = open_tab("/")
  tab.set_frame_rate(4)
  tab.click(title)
  tab
}

// Opens a link, and waits for its three centuries to pass.
pub fn open_link(query: Str) -> BrowserTab {
  tab = open_tab("/?{query}")
  tab.set_frame_rate(4)
  wait(1s)
  tab
}

pub fn year(tab: BrowserTab) -> Text { tab.texts(css(".year")).join("") }

// All the standing water that the line under the slider counts, in the baths and elsewhere.
pub fn pooled(tab: BrowserTab) -> Text {
  figures = tab.texts(css(".ledger b"))
  figures[1..figures.size - 1]
    .sum(figure => figure.replace(",", "").to_int() else panic("{figure} isn't a number"))
    .with_commas()
}

pub fn slide_to(tab: BrowserTab, target: Int) {
  tab.type("Year", "{target}")
  wait(1s)
}

// Goes back to year 0, and moves the first piece by these arrow keys.
pub fn nudge_first(tab: BrowserTab, keys: [Str]) {
  for key in ["t", "escape", "n"] { tab.press_in(slope, key) }
  for key in keys { tab.press_in(slope, key) }
}

// Where a spot of the picture is on the canvas, in the screen's pixels.
fn on_screen(tab: BrowserTab, spot: Spot) -> Spot {
  zoom = tab.bounding_box(slope).width / camera.width
  Spot { x: spot.x * zoom, y: spot.y * zoom }
}

pub fn color_of(tab: BrowserTab, canvas: Str, spot: Spot) -> TestColor {
  pixel = on_screen(tab, spot)
  tab.color_at(canvas, pixel.x, pixel.y)
}

// Where a point of a site's bare slope is in the picture.
pub fn spot_of(site: Site, x: F64, y: F64) -> Spot {
  camera.on_surface(sites.bedrock(site), Point { x, y })
}

pub fn point_to(tab: BrowserTab, spot: Spot) {
  pixel = on_screen(tab, spot)
  tab.point_at(slope, pixel.x, pixel.y)
}

// Presses at `from` and moves to `to`, without letting go.
pub fn begin_drag(tab: BrowserTab, from: Spot, to: Spot) {
  point_to(tab, from)
  tab.pointer_down()
  point_to(tab, to)
}

pub fn drag(tab: BrowserTab, from: Spot, to: Spot) {
  begin_drag(tab, from, to)
  tab.pointer_up()
}

pub fn click_at(tab: BrowserTab, spot: Spot) { drag(tab, spot, spot) }

// How many twigs and pebbles are left, such as "×2 ×1".
pub fn spares(tab: BrowserTab) -> Text { tab.texts(css(".segmented small")).join(" ") }

// Whether a twig or a pebble is drawn just above this spot of the bare slope.
pub fn shows_piece(tab: BrowserTab, spot: Spot) -> Bool {
  wait(300ms)
  shown = color_of(tab, slope, spot.moved(0.0, -6.0))
  shown.a == 255 and shown.g < 180
}

// The pieces on show, as Share writes them.
pub fn shown_code(tab: BrowserTab) -> Text {
  tab.click("Share")
  link = tab.copied() else panic("Share copied nothing")
  link.cut_text("&pieces=").1 else panic("the link has no pieces")
}
