import test_tabs { css }
import ./visitor { open_site, pieces_left, slide_to, slope }

with test_tabs

test "on a phone the page fits, and a finger lays a twig" {
  set_time_limit(120s)
  tab = open_site("Five from three")
  tab.resize(360, 740)
  tab.finger_down(slope, 150.0, 100.0)
  tab.finger_move(slope, 195.0, 100.0)
  tab.finger_up()
  slide_to(tab, 30)
  expect pieces_left(tab) == "×2 ×2" and not tab.overflows_horizontally(css("html"))
}

test "a large phone on its side has a slider" {
  set_time_limit(120s)
  tab = open_site("First bath")
  tab.resize(915, 350)
  expect tab.bounding_box("Year").width >= 200.0
}

test "a small phone on its side has more than the slope on screen, for a finger to scroll by" {
  set_time_limit(120s)
  tab = open_site("First bath")
  tab.resize(844, 340)
  expect tab.bounding_box(slope).height < 300.0
}

test "in a window of any shape, the slope and a usable slider can be seen together" {
  set_time_limit(300s)
  tab = open_site("Five from three")
  for width in [320, 545, 700, 896, 897, 1000, 1400, 2200] {
    for height in [300, 400, 480, 544, 545, 700, 1100] {
      tab.resize(width, height)
      (picture, slider) = (tab.bounding_box(slope), tab.bounding_box("Year"))
      expect slider.width >= 200.0 and picture.width >= 280.0
      expect slider.y + slider.height - picture.y <= F64(height)
      expect not tab.overflows_horizontally(css("html"))
    }
  }
}

test "a second finger doesn't take over the first one's drag" {
  set_time_limit(120s)
  tab = open_site("First bath")
  tab.resize(360, 740)
  tab.finger_down(slope, 150.0, 100.0)
  tab.finger_down(slope, 200.0, 150.0, finger: 2)
  tab.finger_up(finger: 2)
  expect pieces_left(tab) == "×2 ×1"
  tab.finger_up()
  expect pieces_left(tab) == "×1 ×1"
}

test "clicking about at random breaks nothing" {
  set_time_limit(300s)
  open_site("First bath").run_random_steps(40)
}
