// Steps that the page tests share.
import test_tabs { BrowserTab, TestColor, css, open_tab, wait }
import ./paint/camera { Spot }

pub const slope = css("#slope")

pub fn open_site(title: Str) -> BrowserTab {
  tab = open_tab("/")
  tab.set_frame_rate(4)
  tab.click(title)
  tab
}

pub fn year(tab: BrowserTab) -> Text { tab.texts(css(".year")).join("") }

pub fn slide_to(tab: BrowserTab, target: Int) {
  tab.type("Year", "{target}")
  wait(1s)
}

// Where a spot of the picture is on the canvas, in the screen's pixels.
fn on_screen(tab: BrowserTab, spot: Spot) -> Spot {
  zoom = tab.bounding_box(slope).width / camera.width
  Spot { x: spot.x * zoom, y: spot.y * zoom }
}

pub fn color_of(tab: BrowserTab, canvas: Str, spot: Spot) -> TestColor {
  pixel = on_screen(tab, spot)
  tab.color_at(canvas, pixel.x, pixel.y)
}
