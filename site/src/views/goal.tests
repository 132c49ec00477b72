import test_tabs { css }
import ../paint/camera
import ../rules/examples { example }
import ../rules/grid
import ../visitor { color_of, open_site, slide_to, year }

with test_tabs

test "the example wins the stair, and the gauges and the picture show each bath" {
  set_time_limit(120s)
  tab = open_site("The stair")
  tab.click("Show me a way")
  slide_to(tab, 299)
  expect tab.count(css(".verdict")) == 0
  slide_to(tab, 300)
  expect tab.count(css(".verdict.won")) == 1 and tab.count(css(".gauge.full")) == 3

  end = history.grow(example(:stair))[300]
  for at, mark in sites.marks(:stair) {
    cell = grid.cell_at(mark.point)
    expect tab.texts(css(".depth"))[at] == "{(end.surface[cell] - end.ground[cell]) / 100} cm"
    shown = color_of(tab, css(".backdrop"), camera.on_surface(end.surface, mark.point))
    expect Int(shown.b) > Int(shown.r) + 100
  }

  tab.click("Next: Dry flank")
  expect year(tab) == "Year 0" and tab.texts(css(".depth")) == ["0 cm"]
}

test "a bare slope leaves no bath, and the page says how short it fell" {
  set_time_limit(120s)
  tab = open_site("Dry flank")
  slide_to(tab, 300)
  expect tab.texts(css(".verdict")) == ["A is 50 cm short. Slide back to see where the water went."]
  expect tab.texts(css(".gauge small")) == ["gets 0% of the water"]
  expect not tab.is_visible("Next: Two valleys") and tab.count(css(".tick")) == 0
}

test "a pool that's too shallow counts toward its ring's depth" {
  set_time_limit(120s)
  tab = open_site("Five from three")
  slide_to(tab, 300)
  expect tab.texts(css(".depth")) == ["0 cm", "2 cm", "0 cm", "15 cm", "0 cm"]
  expect tab.has_text(css(".verdict"), "B is 68 cm short. C is 70 cm short. D is 55 cm short.")
}

test "partway through, a gauge shows how full its bath is and how much water it gets" {
  set_time_limit(120s)
  tab = open_site("The stair")
  tab.click("Show me a way")
  slide_to(tab, 40)

  years = history.grow(example(:stair), year: 40)
  depth = years[40].value.depth_cm(grid.cell_at(sites.marks(:stair)[1].point))
  units = years[31..].sum(past => past.units_fed[1])
  expect 0 < depth < 50 and 0 < units < 5_200_000
  expect tab.attribute(css(".gauge:nth-child(2) .bar span"), "style") == "width: {depth * 2}%;"
  expect tab.texts(css(".gauge small"))[1] == "gets {units.ceil_div(52_000)}% of the water"
}
