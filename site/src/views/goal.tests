import test_tabs { BrowserTab, css, wait }
import ../paint/camera
import ../rules/examples { example }
import ../rules/grid
import ../visitor {
  color_of, nudge_first, open_example, open_link, open_site, pieces_left, press_on_slope,
  shown_code, site_shown, slide_to, year,
}

with test_tabs

test "the example wins the stair, and the gauges and the picture show each bath" {
  set_time_limit(120s)
  tab = open_example("The stair")
  slide_to(tab, 299)
  expect tab.count(css(".verdict")) == 0
  slide_to(tab, 300)
  expect tab.count(css(".verdict.won")) == 1 and tab.count(css(".gauge.full")) == 3

  end = history.grow(example(:stair))[300]
  for at, ring in sites.rings(:stair) {
    cell = grid.cell_at(ring.point)
    expect tab.texts(css(".depth"))[at] == "{(end.surface[cell] - end.ground[cell]) / 100} cm"
    shown = color_of(tab, css(".backdrop"), camera.on_surface(end.surface, ring.point))
    expect Int(shown.b) > Int(shown.r) + 100
  }

  tab.click("Next: Dry flank")
  expect year(tab) == "Year 0" and tab.texts(css(".depth")) == ["0 cm"]
}

test "a bare slope leaves no bath, and the page says how short it fell" {
  set_time_limit(120s)
  tab = open_site("Dry flank")
  slide_to(tab, 300)
  expect tab.texts(css(".verdict")) == ["A is 50 cm short. Slide back to see where the water went."]
  expect tab.texts(css(".gauge small")) == ["gets 0% of the water"]
  expect not tab.is_visible("Next: Two valleys") and tab.count(css(".tick")) == 0
}

test "a pool that's too shallow counts toward its ring's depth" {
  set_time_limit(120s)
  tab = open_site("Five from three")
  slide_to(tab, 300)
  expect tab.texts(css(".depth")) == ["0 cm", "2 cm", "0 cm", "15 cm", "0 cm"]
  expect tab.has_text(css(".verdict"), "B is 68 cm short. C is 70 cm short. D is 55 cm short.")
}

test "partway through, a gauge shows how full its bath is and how much water it gets" {
  set_time_limit(120s)
  tab = open_example("The stair")
  slide_to(tab, 40)

  years = history.grow(example(:stair), year: 40)
  depth = years[40].value.depth_cm(grid.cell_at(sites.rings(:stair)[1].point))
  units = years[31..].sum(past => past.units_fed[1])
  expect 0 < depth < 50 and 0 < units < 5_200_000
  expect tab.attribute(css(".gauge:nth-child(2) .bar span"), "style") == "width: {depth * 2}%;"
  expect tab.texts(css(".gauge small"))[1] == "gets {units.ceil_div(52_000)}% of the water"
}

const won = "Three centuries on, every ring has its bath."
const won_without_tick = "{won} Win it with pieces of your own to earn the tick."

// The gauges, the verdict and the number of ticks in year 300.
fn ending(tab: BrowserTab) -> (Text, Text, Int) {
  slide_to(tab, 300)
  (
    tab.texts(css(".depth")).join(", "),
    tab.texts(css(".verdict")).join(""),
    tab.count(css(".tick")),
  )
}

test "the example wins no tick until it's changed, and Undo doesn't take the tick back" {
  set_time_limit(300s)
  tab = open_example("First bath")
  expect ending(tab) == ("170 cm", won_without_tick, 0) and tab.is_visible("Next: The stair")
  tab.reload()
  expect ending(tab) == ("170 cm", won_without_tick, 0)

  nudge_first(tab, ["right"])
  expect shown_code(tab) == "twig-1225-950-0-300"
  expect ending(tab) == ("187 cm", won, 1)
  expect tab.texts(css(`[role="tab"]:has(.tick)`)) == ["First bath ✓"]
  tab.click("Undo")
  expect ending(tab) == ("170 cm", won, 1)
  tab.reload()
  expect tab.count(css(".tick")) == 1
}

test "the example with one more piece wins the tick, even if that piece changes nothing" {
  set_time_limit(300s)
  tab = open_example("First bath")
  slide_to(tab, 100)
  press_on_slope(tab, ["p", "enter", "up", "up", "up", "up", "up", "up"])
  expect tab.texts(css(".caption")) == ["Year 100: A pebble falls in a pool, and changes nothing."]
  expect ending(tab) == ("170 cm", won, 1)
}

test "a link's pieces win a tick only while they're changed" {
  set_time_limit(300s)
  tab = open_link("slope=first&pieces=twig-1200-930-0-400")
  expect ending(tab) == ("188 cm", won_without_tick, 0)
  nudge_first(tab, ["right"])
  tab.click("Undo")
  expect ending(tab) == ("188 cm", won_without_tick, 0)
  tab.click("Redo")
  expect ending(tab) == ("191 cm", won, 1)
}

test "the example wins no tick when it's saved in another order" {
  set_time_limit(300s)
  backward = "twig-1100-1510-0-300_twig-1350-1080-0-300_twig-1200-680-0-300"
  tab = open_link("slope=stair&pieces={backward}")
  nudge_first(tab, ["right", "left"])
  expect (tab.stored(:local, "terraces") else "").contains(backward)
  expect ending(tab) == ("110 cm, 98 cm, 83 cm", won_without_tick, 0)
}

test "a link to the pieces that the site keeps wins its tick" {
  set_time_limit(300s)
  tab = open_link("slope=first&pieces=twig-1200-930-0-400")
  nudge_first(tab, ["right"])
  expect tab.count(css(".tick")) == 0
  tab.visit("/?slope=first&pieces=twig-1225-930-0-400")
  wait(1s)
  expect year(tab) == "Year 300" and ending(tab) == ("191 cm", won, 1)
}

test "a tick that was saved along with the example stays, and counts for its own site alone" {
  set_time_limit(300s)
  tab = open_site("First bath")
  saved = `{"last_site":"first","codes":{"first":"twig-1200-950-0-300"},"won":["first"]}`
  tab.store(:local, "terraces", saved)
  tab.reload()
  expect ending(tab) == ("170 cm", won, 1)
  tab.click("Next: The stair")
  tab.click("Show me a way")
  expect ending(tab) == ("110 cm, 98 cm, 83 cm", won_without_tick, 1)
}

test "the last challenge's example fills five baths, and leads on to the open slope" {
  set_time_limit(120s)
  tab = open_example("Five from three")
  expect ending(tab).0 == "139 cm, 131 cm, 85 cm, 83 cm, 131 cm"
  tab.click("Next: Open slope")
  expect site_shown(tab) == "Open slope" and year(tab) == "Year 0" and pieces_left(tab) == "×5 ×11"
}
