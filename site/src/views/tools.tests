import test_tabs { css }
import ../visitor { click_at, drag, open_site, pieces_left, shows_piece, slide_to, spot_of, year }

with test_tabs

const below_ring = spot_of(:first, 12.0, 9.5)
const left = spot_of(:first, 4.0, 12.0)
const right = spot_of(:first, 19.0, 15.0)

test "one click below the ring wins the first site, as its brief says" {
  set_time_limit(120s)
  tab = open_site("First bath")
  click_at(tab, below_ring)
  expect pieces_left(tab) == "×1 ×1" and shows_piece(tab, below_ring)
  slide_to(tab, 300)
  expect tab.count(css(".verdict.won")) == 1

  tab.click(css("#twig"))
  expect year(tab) == "Year 0" and tab.count(css(".verdict")) == 0
}

test "a twig lies along the drag that laid it" {
  set_time_limit(120s)
  tab = open_site("First bath")
  drag(tab, left, spot_of(:first, 4.0, 16.0))
  expect shows_piece(tab, spot_of(:first, 4.0, 12.5))
    and shows_piece(tab, spot_of(:first, 4.0, 15.5))
  for _ in 0..3 { tab.click("Turn left") }
  expect not shows_piece(tab, spot_of(:first, 4.0, 15.5))
}

test "a piece can be moved, removed, and brought back" {
  set_time_limit(120s)
  tab = open_site("First bath")
  tab.click(css("#pebble"))
  click_at(tab, left)
  drag(tab, left, right)
  expect pieces_left(tab) == "×2 ×0" and shows_piece(tab, right) and not shows_piece(tab, left)
  tab.click("Remove")
  expect pieces_left(tab) == "×2 ×1" and tab.is_disabled("Remove")
  tab.click("Undo")
  tab.click("Undo")
  expect shows_piece(tab, left)
  tab.click("Redo")
  expect shows_piece(tab, right)
}

test "a third twig is refused, with a word of advice" {
  set_time_limit(120s)
  tab = open_site("First bath")
  for spot in [left, right, below_ring] { click_at(tab, spot) }
  expect pieces_left(tab) == "×0 ×1" and not shows_piece(tab, below_ring)
  expect tab.is_visible("You have no twigs left. Drag one that you've laid, or remove it.")
  tab.click("Clear")
  expect pieces_left(tab) == "×2 ×1"
}

test "nothing is laid by a click on the sky, or once the clock has started" {
  set_time_limit(120s)
  tab = open_site("First bath")
  click_at(tab, spot_of(:first, -2.0, 2.0))
  slide_to(tab, 5)
  click_at(tab, left)
  expect pieces_left(tab) == "×2 ×1" and year(tab) == "Year 5" and tab.is_disabled("Undo")
}

test "Undo doesn't reach back to another site" {
  set_time_limit(120s)
  tab = open_site("First bath")
  click_at(tab, left)
  tab.click("The stair")
  expect pieces_left(tab) == "×3 ×2" and tab.is_disabled("Undo")
}

test "the tools' hint says what they would do in the slider's year" {
  set_time_limit(120s)
  tab = open_site("First bath")
  hint = css(".tools + small")
  expect tab.has_text(hint, "Drag a piece to move it. Pieces can be laid in later years too.")
  slide_to(tab, 5)
  expect tab.has_text(
    hint,
    "cut through it. Twig or Pebble stops the clock, to lay a piece in this year.",
  )
  for key in ["t", "p"] {
    tab.press(key)
    expect tab.has_text(
      hint,
      "A piece lands at the end of year 5, and raises nothing under a pool.",
    )
  }

  slide_to(tab, 300)
  expect tab.has_text(hint, "cut through it. Twig or Pebble goes back to year 0.")
}
