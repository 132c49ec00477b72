import test_tabs { css }
import ../visitor {
  begin_drag, click_at, open_site, point_to, shown_code, shows_piece, slide_to, slope, spares,
  spot_of,
}

with test_tabs

const here = spot_of(:first, 6.0, 12.0)
const there = spot_of(:first, 18.0, 15.0)

test "a twig can be laid, moved, turned and removed by keys alone" {
  set_time_limit(120s)
  tab = open_site("First bath")
  tab.focus(slope)
  for key in ["enter", "down", "down", "left", "]"] { tab.press(key) }
  tab.click("Share")
  expect (tab.copied() else "").ends_with("=twig-1175-950-10-300")
  tab.press("backspace")
  tab.press("backspace")
  expect spares(tab) == "×2 ×1"
}

test "keys can take hold of an earlier twig, and change its length" {
  set_time_limit(120s)
  tab = open_site("First bath")
  tab.focus(slope)
  for key in ["enter", "enter", "n", "left", "+"] { tab.press(key) }
  expect shown_code(tab) == "twig-1175-900-0-325_twig-1200-940-0-300"
}

test "keys can turn the cut to run across a pool" {
  set_time_limit(120s)
  tab = open_site("First bath")
  tab.click("Show me a way")
  slide_to(tab, 40)
  tab.focus(slope)
  expect tab.count(css(".story")) == 1
  for _ in 0..9 { tab.press("]") }
  expect tab.count(css(".story")) == 2
}

test "a drag is called off by Escape, another tool or the clock" {
  set_time_limit(120s)
  tab = open_site("First bath")
  for key in ["escape", "p", "s"] {
    begin_drag(tab, here, there)
    tab.press(key)
    tab.pointer_up()
    expect spares(tab) == "×2 ×1"
  }
}

test "undoing a twig while it's being dragged doesn't bring it back" {
  set_time_limit(120s)
  tab = open_site("First bath")
  click_at(tab, here)
  begin_drag(tab, here, there)
  tab.press("ctrl+z")
  point_to(tab, there.moved(1.0, 0.0))
  tab.pointer_up()
  expect spares(tab) == "×2 ×1" and not shows_piece(tab, there)
}

test "the help opens and closes" {
  set_time_limit(120s)
  tab = open_site("First bath")
  tab.press("?")
  expect tab.has_text(css("dialog"), "lowest point of its rim")
  tab.click("Close")
  expect tab.count(css("dialog")) == 0
}
