import test_tabs { wait }
import ../visitor { open_example, slide_to, year }

with test_tabs

test "the clock starts, pauses, stops at year 300, and can be watched again" {
  set_time_limit(120s)
  tab = open_example("First bath")
  tab.click("Start the clock")
  wait(730ms)
  tab.click("Pause")
  wait(1s)
  expect year(tab) == "Year 10"

  slide_to(tab, 298)
  tab.click("Go on")
  wait(1s)
  expect year(tab) == "Year 300"
  tab.click("Watch again")
  wait(100ms)
  expect year(tab) == "Year 1"
}
