// The clock's button and slider, the turning points, and the count of the water.
import icons { Icon }
import ../rules/history { last_year }
import ../rules/ledger { Share }
import ../rules/marks
import ../rules/sites
import ../rules/slope { weekly_water, weeks_a_year }
import ../state/clock
import ../state/garden
import ../state/hand

pub live play_label: Text = if clock.is_playing {
  "Pause"
} else if clock.year == 0 {
  "Start the clock"
} else if clock.year == last_year {
  "Watch again"
} else {
  "Go on"
}

pub view Timeline() {
  <div class="timeline">
    <button class.primary={clock.year < last_year} on.click={clock.play_or_pause()}>
      <Icon name={if clock.is_playing { icons.pause } else { icons.play }}/>
      {@play_label}
    </button>
    <div class="track">
      <input
        type="range"
        aria-label="Year"
        min="0"
        max={last_year}
        value={clock.wanted_year}
        on.input={clock.go_to(value)}
      />
      <Marks/>
      <TurningPoints/>
    </div>
    <p class="year">"Year {clock.year}"</p>
  </div>
  <Ledger/>
}

fn percent_along(year: Int) -> F64 { F64(year) * 100.0 / F64(last_year) }

// A mark above the slider for each year with later pieces, which goes there to change them.
view Marks() {
  <div class="marks">
    for mark in marks.of_plan(garden.plan) {
      label = "Change the pieces of year {mark.year}"
      <button
        class="plain"
        aria-label={label}
        data-tip={label}
        style.left="{percent_along(mark.year)}%"
        style.bottom="{mark.row}em"
        on.click={hand.take_up(mark.kind, mark.year)}
      ></button>
    }
  </div>
}

// How far a year's dot can be pointed at, as a share of the slider. That's halfway to the next dot
// on one side, which is -1 for the left and 1 for the right.
fn percent_reach(year: Int, side: Int) -> F64 {
  gaps = clock.turning_points.map(turning => (turning.year - year) * side).filter(gap => gap > 0)
  percent_along(gaps.min() else last_year) / 2.0
}

// The year of the dot whose middle is nearest to an event on the row of dots.
fn nearest_year(event: PointerEvent) -> Int? {
  years = clock.turning_points.map(turning => turning.year)
  years.min_by(year => (event.width * percent_along(year) / 100.0 - event.x).abs())
}

// A dot under the slider for each turning point, which goes to its year. A press can slip from one
// dot to the next, so the row takes a pointer's clicks, and a dot takes those of the keys.
view TurningPoints() {
  // A browser shifts a tap's click toward a button, so this goes by where the pointer lifted.
  var lifted_at: Int? = none

  fn follow_click(event: PointerEvent) {
    nearest = @lifted_at.take() else nearest_year(event) else return
    if event.click_count > 0 { clock.go_to(nearest) }
  }

  <div
    class="turning-points"
    role="presentation"
    on.pointerup={@lifted_at = nearest_year(event)}
    on.click={follow_click(event)}
  >
    for index, turning in clock.turning_points key index {
      label = "Year {turning.year}: {turning.text}"
      <button
        class="plain"
        aria-label={label}
        data-tip={label}
        style.left="{percent_along(turning.year)}%"
        on.click={if event.click_count == 0 { clock.go_to(turning.year) }}
      >
        <span
          style.--left-reach="{percent_reach(turning.year, -1)}cqw"
          style.--right-reach="{percent_reach(turning.year, 1)}cqw"
        ></span>
      </button>
    }
  </div>
}

pub view Caption() { <p class="caption">{caption()}</p> }

// Between the first year and the last, this tells of the latest turning point while it's fresh.
fn caption() -> Text {
  if clock.year == 0 {
    return "Lay twigs in the spring's outflow, then start the clock."
  }

  if clock.year == last_year {
    return "All this grew from {garden.plan.in_words()}. Slide back to see how."
  }

  told = clock.turning_points.filter(turning => 0 <= clock.year - turning.year < 40)
  latest = told.last() else return ""
  texts = told.filter(turning => turning.year == latest.year).map(turning => turning.text)
  "Year {latest.year}: {texts.join(" ")}"
}

// A figure in the count of the water, with the sign or the heading before it and its words after.
data Term { lead: Text, units: Int, words: Text }

fn terms(entered: Int, water: ledger.Ledger, left: Int) -> List<Term> {
  rings = sites.rings(garden.plan.site)
  var parts = water.shares.map(share => (share.units, "in {share.letters(rings)}"))
  parts.push((water.elsewhere, if rings.is_empty() { "pooled" } else { "in other pools" }))
  parts.push((left, "left the slope"))

  var found: List<Term> = [Term { lead: "Units of water:", units: entered, words: "came in" }]
  for index, (units, words) in parts {
    found.push(Term { lead: if index == 0 { "=" } else { "+" }, units, words })
  }

  found
}

// The line with each ring in a pool of its own, and every figure as long as a figure can be.
fn longest_line() -> Text {
  units = last_year * weeks_a_year * weekly_water
  shares =
    List.filled_by(sites.rings(garden.plan.site).size, ring => Share { rings: [ring], units })
  terms(units, ledger.Ledger { shares, elsewhere: units }, units)
    .map(term => "{term.lead} {term.units.with_commas()} {term.words}".replace(" ", "\u{a0}"))
    .join(" ")
}

view Ledger() {
  <div class="ledger-room" data-longest={longest_line()}>
    <p class="ledger">
      for index, term in terms(clock.now.entered, clock.water, clock.now.left) key index {
        if index > 0 { " " }
        <span>"{term.lead} " <b>{term.units.with_commas()}</b> " {term.words}"</span>
      }
    </p>
  </div>
}
