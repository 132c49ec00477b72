import ./history { Year }

type Dots = List<Year> where 1 <= it.size <= 8

test "a click goes to a dot's year just where that dot reaches" (dots: Dots) {
  years = dots.map(year => Int(year))
  for year in years {
    for side in [-1, 1] {
      reach = percent_reach(years, year, side)

      // A reach ends on a whole or a half year, so these places fall on either side of each end.
      for halves in 0..last_year {
        away = (F64(halves) + 0.5) / 6.0
        x = 5.5 * (percent_along(year) + F64(side) * away)
        expect (nearest_year(years, x, 550.0) == year) == (away < reach)
      }
    }
  }
}

expect nearest_year([], 10.0, 550.0) is none
