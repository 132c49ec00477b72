// Where the years lie along the slider's track, and which of the dots there a pointer is on.
import ./history { last_year }

pub fn percent_along(year: Int) -> F64 { F64(year) * 100.0 / F64(last_year) }

// Dots may overlap, so a pointer goes by the one whose middle is nearest. Clicks and taps ask this
// function, but the browser picks the tooltip, from dots that are clipped to `percent_reach`. The
// two have to agree, and track.tests checks that they do. `x` and `width` are in pixels.
pub fn nearest_year(years: [Int], x: F64, width: F64) -> Int? {
  years.min_by(year => (width * percent_along(year) / 100.0 - x).abs())
}

// How far to one side a year's dot is the nearest, which is halfway to the next. `side` is -1 for
// the left and 1 for the right.
pub fn percent_reach(years: [Int], year: Int, side: Int) -> F64 {
  gaps = years.map(other => (other - year) * side).filter(gap => gap > 0)
  percent_along(gaps.min() else last_year) / 2.0
}
