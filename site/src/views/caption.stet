// The sentence that's shown above the slope.
import ../rules/history { last_year }
import ../state/clock
import ../state/garden

// For this many years, a turning point is fresh enough to be told of.
const years_fresh = 40

pub view Caption() { <p class="caption">{caption()}</p> }

// Between the first year and the last, this tells of the latest turning point while it's fresh.
fn caption() -> Text {
  if clock.year == 0 {
    return "Lay twigs in the spring's outflow, then start the clock."
  }

  if clock.year == last_year {
    return "All this grew from {garden.plan.in_words()}. Slide back to see how."
  }

  told = clock.turning_points.filter(turning => 0 <= clock.year - turning.year < years_fresh)
  latest = told.last() else return ""
  texts = told.filter(turning => turning.year == latest.year).map(turning => turning.text)
  "Year {latest.year}: {texts.join(" ")}"
}
