import test_tabs { css, open_tab, wait }
import ../visitor {
  click_at, open_example, open_link, open_site, pieces_left, press_on_slope, site_shown, spot_of,
  year,
}

with test_tabs

test "a first visit opens on finished terraces" {
  set_time_limit(120s)
  tab = open_tab("/")
  tab.set_frame_rate(4)
  wait(1s)
  expect year(tab) == "Year 300" and tab.count(css(".story")) > 1
  expect tab.texts(css(".caption"))
    == ["All this grew from 7 twigs and 1 pebble. Slide back to see how."]
  tab.click("Try a challenge")
  expect year(tab) == "Year 0" and pieces_left(tab) == "×2 ×1"
}

test "a link grows the same terraces in another browser, where the win earns no tick" {
  set_time_limit(120s)
  tab = open_example("First bath")
  tab.click("Share")
  query = "?slope=first&pieces=twig-1200-950-0-300"
  link = tab.copied() else ""
  expect link.starts_with("http") and link.ends_with("/{query}")

  friend = open_tab("/{query}", browser: "friend")
  friend.set_frame_rate(4)
  wait(1s)
  pooled = history.grow(example(:first))[300].pooled
  expect visitor.pooled(friend) == pooled.with_commas()
  expect friend.count(css(".verdict.won")) == 1

  // README.md gives this link, and says what it shows.
  expect year(friend) == "Year 300" and friend.texts(css(".depth")) == ["170 cm"]
  expect friend.texts(css(".caption")) == ["All this grew from 1 twig. Slide back to see how."]
  friend.reload()
  expect friend.count(css(".tick")) == 0 and tab.count(css(".tick")) == 0
}

test "each site's pieces outlast a reload, another site, and a friend's link" {
  set_time_limit(120s)
  tab = open_site("First bath")
  click_at(tab, spot_of(:first, 5.0, 9.0))
  click_at(tab, spot_of(:first, 15.0, 9.0))
  tab.click("Undo")
  tab.reload()
  expect pieces_left(tab) == "×1 ×1"
  tab.visit("/?slope=first&pieces=pebble-900-400-0-300")
  expect pieces_left(tab) == "×2 ×0"
  tab.click("The stair")
  tab.click("First bath")
  expect pieces_left(tab) == "×1 ×1"
}

test "going back and forth between a friend's pieces and one's own keeps one's own" {
  set_time_limit(120s)
  tab = open_site("First bath")
  click_at(tab, spot_of(:first, 5.0, 9.0))
  tab.visit("/?slope=first&pieces=pebble-900-400-0-300")
  tab.click("Undo")
  tab.click("Redo")
  expect pieces_left(tab) == "×2 ×0"
  tab.reload()
  expect pieces_left(tab) == "×1 ×1"
}

test "a change to a friend's pieces says that it replaces one's own, if there are any" {
  set_time_limit(120s)
  warning = "That replaced your own pieces on this slope. Undo it to keep them."
  tab = open_site("First bath")
  for has_own in [false, true] {
    tab.visit("/?slope=first&pieces=pebble-900-400-0-300")
    press_on_slope(tab, ["t", "enter"])
    expect pieces_left(tab) == "×1 ×0" and tab.is_visible(warning) == has_own
  }
}

test "a redo outlasts a reload" {
  set_time_limit(120s)
  tab = open_site("First bath")
  click_at(tab, spot_of(:first, 5.0, 9.0))
  tab.click("Undo")
  tab.click("Redo")
  tab.reload()
  expect pieces_left(tab) == "×1 ×1"
}

test "a damaged link says so" {
  set_time_limit(120s)
  tab = open_tab("/?slope=first&pieces={each("twig-1200", "twig-1200-950-0-300-300")}")
  expect tab.is_visible("That link is damaged, so here is your own slope.")
}

test "a link to no such site, or with no pieces named, leaves the open slope in year 0" {
  set_time_limit(120s)
  tab = open_link(each("slope=nowhere&pieces=", "slope=first"))
  expect tab.is_visible("That link is damaged, so here is your own slope.")
  expect site_shown(tab) == "Open slope" and year(tab) == "Year 0" and pieces_left(tab) == "×5 ×11"
}
