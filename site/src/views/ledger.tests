import test_tabs { BoundingBox, BrowserTab, css }
import ../visitor { open_example, open_link, pieces_left, slide_to, slope }

with test_tabs

// The line under the slider, after its heading.
fn count_shown(tab: BrowserTab) -> Text {
  line = tab.texts(css(".ledger"))[0]
  line.strip_prefix("Units of water: ") else panic("{line} has no heading")
}

fn count_in(tab: BrowserTab, target: Int) -> Text {
  slide_to(tab, target)
  count_shown(tab)
}

test "the water that's shown adds up, going forward or back" {
  set_time_limit(120s)
  tab = open_example("First bath")
  for target in [40, 7] {
    slide_to(tab, target)
    figures = tab.texts(css(".ledger b")).filter_map(text => text.replace(",", "").to_int())
    [entered, in_bath, elsewhere, left] = figures else panic("the line has four figures")
    expect entered == target * 520_000 and entered == in_bath + elsewhere + left
    expect 0 < in_bath + elsewhere < left
  }
}

const first_bath_at_the_end =
  "156,000,000 came in = 7,027,556 in A + 1,027,272 in other pools + 147,945,172 left the slope"

test "a ring has its pool's water once its gauge shows 1 cm, and other pools are shown even at 0" {
  set_time_limit(120s)
  tab = open_example("First bath")
  expect count_shown(tab) == "0 came in = 0 in A + 0 in other pools + 0 left the slope"
  expect count_in(tab, 2)
    == "1,040,000 came in = 0 in A + 18,256 in other pools + 1,021,744 left the slope"
  expect tab.texts(css(".depth")) == ["0 cm"]
  expect count_in(tab, 3)
    == "1,560,000 came in = 23,855 in A + 0 in other pools + 1,536,145 left the slope"
  expect count_in(tab, 300) == first_bath_at_the_end
}

test "the rings' figures come in the order of their letters, going forward or back" {
  set_time_limit(120s)
  tab = open_example("The stair")
  expect count_in(tab, 1)
    == "520,000 came in = 0 in A + 0 in B + 12,563 in C + 24,842 in other pools + 482,595 left the slope"
  expect count_in(tab, 300)
    == "156,000,000 came in = 2,461,805 in A + 1,835,926 in B + 1,100,626 in C + 758,110 in other pools + 149,843,533 left the slope"
  expect count_in(tab, 100)
    == "52,000,000 came in = 377,861 in A + 885,930 in B + 600,963 in C + 66,179 in other pools + 50,069,067 left the slope"
}

test "a ring has a figure even if its pool is too shallow for a bath" {
  set_time_limit(120s)
  tab = open_example("Two valleys")
  expect count_in(tab, 100)
    == "52,000,000 came in = 828,435 in A + 26,172 in B + 386,468 in other pools + 50,758,925 left the slope"
  expect tab.texts(css(".depth"))[1] == "5 cm"
  expect count_in(tab, 300)
    == "156,000,000 came in = 5,656,031 in A + 2,683,817 in B + 3,092,494 in other pools + 144,567,658 left the slope"
}

test "a link's ring gets its figure in the year that a pool covers it" {
  set_time_limit(120s)
  tab = open_link(
    "slope=flank&pieces=twig-775-675-10-400_twig-1500-1210-0-300_twig-550-475-135-400-50"
  )
  expect count_shown(tab).contains("= 1,300,834 in A + 13,725,870 in other pools +")
  expect count_in(tab, 120).contains("= 0 in A + 2,334,890 in other pools +")
  expect count_in(tab, 121).contains("= 17,158 in A + 2,343,604 in other pools +")
}

test "the figures are those of the pieces on show, straight after a change, an Undo or a Redo" {
  set_time_limit(300s)
  tab = open_example("First bath")
  before = count_in(tab, 100)
  expect before.contains("= 1,945,251 in A + 63,752 in other pools +")
  tab.click(css("#twig"))
  tab.press_in(slope, "enter")
  expect pieces_left(tab) == "×0 ×1" and count_shown(tab) == before
  expect count_in(tab, 101).contains("= 1,981,653 in A + 65,066 in other pools +")
  expect count_in(tab, 300).contains("= 7,065,873 in A + 1,188,181 in other pools +")

  tab.click("Undo")
  expect count_shown(tab) == before
  expect count_in(tab, 101).contains("= 1,981,653 in A + 65,342 in other pools +")
  expect count_in(tab, 300) == first_bath_at_the_end
  tab.click("Redo")
  expect count_shown(tab) == before
  expect count_in(tab, 101).contains("= 1,981,653 in A + 65,066 in other pools +")

  tab.click("Two valleys")
  expect count_shown(tab) == "0 came in = 0 in A + 0 in B + 0 in other pools + 0 left the slope"
}

test "the open slope has one figure for all that's pooled" {
  set_time_limit(120s)
  tab = open_example("Open slope")
  expect count_in(tab, 300)
    == "156,000,000 came in = 22,914,067 pooled + 133,085,933 left the slope"
}

test "a pool that covers several rings is counted once, and names them all" {
  set_time_limit(120s)
  tab = open_example("Five from three")
  expect count_in(tab, 42)
    == "21,840,000 came in = 506,618 in A and B + 291,792 in C and E + 85,796 in D + 3,936 in other pools + 20,951,858 left the slope"
  expect count_in(tab, 300)
    == "156,000,000 came in = 5,016,988 in A and B + 3,898,747 in C, D and E + 1,106,428 in other pools + 145,977,837 left the slope"
}

// Checks that all of the line is in view, with each figure beside its words, and returns where the
// slope and the slider are.
fn check_layout(tab: BrowserTab, width: Int, height: Int) -> (BoundingBox, BoundingBox) {
  tab.resize(width, height)
  (room, panel) = (tab.bounding_box(css(".ledger-room")), tab.bounding_box(css(".site")))
  for term in tab.bounding_boxes(css(".ledger span")) {
    expect term.height < 20.0
    expect room.x <= term.x and term.x + term.width <= room.x + room.width
    expect room.y <= term.y and term.y + term.height <= room.y + room.height
  }

  whole = tab.bounding_box(css("main"))
  expect panel.y <= whole.y and whole.y + whole.height <= panel.y + panel.height
  expect not tab.overflows_horizontally(css("html"))
  (tab.bounding_box(slope), tab.bounding_box("Year"))
}

test "the slope and the slider stay still as the figures grow, and none of the line is cut off" {
  set_time_limit(300s)
  tab = open_example(each("The stair", "Five from three"))
  windows = [(1280, 800), (360, 740), (320, 640), (897, 545), (960, 600), (1280, 720), (844, 340)]
  places = windows.map(((width, height)) => check_layout(tab, width, height))
  for target in [1, 42, 300] {
    slide_to(tab, target)
    expect windows.map(((width, height)) => check_layout(tab, width, height)) == places
  }
}
