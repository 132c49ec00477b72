import random
import test_tabs { css, wait }
import ../rules/piece { Piece }
import ../rules/plan { Plan }
import ../visitor {
  begin_drag, click_at, color_of, open_example, open_site, pieces_left, point_to, press_keys,
  press_on_slope, shown_code, shows_piece, slide_to, slope, spot_of,
}

with test_tabs

const here = spot_of(:first, 6.0, 12.0)
const there = spot_of(:first, 18.0, 15.0)

test "a twig can be laid, moved, turned and removed by keys alone" {
  set_time_limit(120s)
  tab = open_site("First bath")
  press_on_slope(tab, ["enter", "down", "down", "left", "]"])
  tab.click("Share")
  expect (tab.copied() else "").ends_with("=twig-1175-950-10-300")
  tab.press("backspace")
  tab.press("backspace")
  expect pieces_left(tab) == "×2 ×1"
}

test "keys can take hold of an earlier twig, and change its length" {
  set_time_limit(120s)
  tab = open_site("First bath")
  press_on_slope(tab, ["enter", "enter", "n", "left", "+"])
  expect shown_code(tab) == "twig-1175-900-0-325_twig-1200-940-0-300"
}

test "keys can turn the cut to run across a pool" {
  set_time_limit(120s)
  tab = open_example("First bath")
  slide_to(tab, 40)
  expect tab.count(css(".story")) == 1
  press_on_slope(tab, ["]"], times: 9)
  expect tab.count(css(".story")) == 2
}

// `more` that many times, or `less` for a negative number.
fn keys_for(steps: Int, less: Str, more: Str) -> List<Str> {
  List.filled(steps.abs(), if steps < 0 { less } else { more })
}

test "keys can give any piece another place, slant and length, even where two lie together" {
  set_time_limit(300s)
  var rng = random.new(each(1..=2))
  twin = Piece { kind: :twig, x: 800, y: 700, angle: 90, length: 250 }
  var pieces: List<Piece> = [
    twin,
    twin,
    Piece { kind: :pebble, x: 1500, y: 900 },
    Piece { ..twin, y: 1400 },
  ]
  rng.shuffle(edit pieces)
  tab = open_site("The stair")
  tab.visit("/?slope=stair&pieces={Plan(:stair, pieces).code()}")
  tab.press("t")

  // The key goes round every piece that can be told apart, and then begins again.
  press_keys(tab, ["n"], times: 3)
  for edit laid in pieces {
    (across, down) = (1 + rng.below(4), rng.below(9) - 4)
    (turns, stretches) = (rng.below(17) - 8, rng.below(13) - 6)
    tab.press("n")
    press_keys(tab, keys_for(across, "left", "right"))
    press_keys(tab, keys_for(down, "up", "down"))
    press_keys(tab, keys_for(turns, "[", "]"))
    press_keys(tab, keys_for(stretches, "-", "+"))
    laid.x += 25 * across
    laid.y += 25 * down
    if laid.kind == :twig {
      laid.angle += 10 * turns
      laid.length += 25 * stretches
    }
  }

  expect shown_code(tab) == Plan(:stair, pieces).code()
}

test "keys can give the cut any slant and length" {
  set_time_limit(300s)
  tab = open_site("First bath")
  tab.press("c")
  var rng = random.new(1), degrees = 90, meters = 6.5
  for _ in 0..5 {
    (turns, stretches) = (rng.below(25) - 12, rng.below(9) - 2)
    press_keys(tab, keys_for(turns, "[", "]"))
    press_keys(tab, keys_for(stretches, "-", "+"))
    degrees += 10 * turns
    meters += 0.25 * F64(stretches)

    // The cut's middle stays on the ring, and a white knob shows its start.
    radians = F64(degrees).to_radians()
    knob = spot_of(:first, 12.0 - meters / 2.0 * radians.cos(), 8.6 - meters / 2.0 * radians.sin())
    wait(300ms)
    for (across, down) in [(-1.5, 0.0), (1.5, 0.0), (0.0, -1.5), (0.0, 1.5)] {
      expect color_of(tab, slope, knob.moved(across, down)).r > 200
    }
  }
}

test "a drag is called off by Escape, another tool or the clock" {
  set_time_limit(120s)
  tab = open_site("First bath")
  for key in ["escape", "p", "s"] {
    begin_drag(tab, here, there)
    tab.press(key)
    tab.pointer_up()
    expect pieces_left(tab) == "×2 ×1"
  }
}

test "undoing a twig while it's being dragged doesn't bring it back" {
  set_time_limit(120s)
  tab = open_site("First bath")
  click_at(tab, here)
  begin_drag(tab, here, there)
  tab.press("ctrl+z")
  point_to(tab, there.moved(1.0, 0.0))
  tab.pointer_up()
  expect pieces_left(tab) == "×2 ×1" and not shows_piece(tab, there)
}

test "the help opens and closes" {
  set_time_limit(120s)
  tab = open_site("First bath")
  tab.press("?")
  expect tab.has_text(css("dialog"), "lowest point of its rim")
  expect tab.has_text(css("dialog"), "A later piece lands at the end of its year")
  expect tab.has_text(css("dialog"), "gives each ring all the water in the pool that covers it")
  expect tab.has_text(css("dialog"), "“Other pools” are those that cover no ring.")
  tab.click("Close")
  expect tab.count(css("dialog")) == 0
}
