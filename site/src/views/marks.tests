import test_tabs { css, wait }
import ../visitor { click_in_window, open_site, press_keys, shown_code, slide_to, year }

with test_tabs

test "a year's mark is above its place on the slider, and a neighbor's doesn't cover it" {
  set_time_limit(120s)
  code = "twig-400-900-0-300-30_pebble-400-1200-0-300-31_twig-400-1500-0-300-31"
  tab = open_site("First bath")
  tab.visit("/?slope=first&pieces={code}")
  (width, height) = each((1280, 800), (320, 640))
  tab.resize(width, height)
  slide_to(tab, 0)
  tab.click("Cut")
  expect tab.count(css(".marks button")) == 2
  slider = tab.bounding_box("Year")
  for target in [30, 31] {
    label = "Change the pieces of year {target}"
    mark = tab.bounding_box(label)
    along = (mark.x + mark.width / 2.0 - slider.x - 8.0) / (slider.width - 16.0)
    expect (along * 300.0).is_near(F64(target), 0.5)
    expect mark.y + mark.height < slider.y + slider.height / 2.0

    click_in_window(tab, mark.x + mark.width / 2.0, mark.y + mark.height / 2.0)
    wait(1s)
    expect year(tab) == "Year {target}"
  }

  // The marks took up a piece's tool in place of Cut, and one goes when its last piece does.
  press_keys(tab, ["n", "backspace", "n", "backspace"])
  expect shown_code(tab) == "twig-400-900-0-300-30" and tab.count(css(".marks button")) == 1
}
