// The clock's button and slider, with its marks and its turning points.
import icons { Icon }
import ../rules/history { last_year }
import ../rules/marks
import ../state/clock
import ../state/garden
import ../state/hand

pub live play_label: Text = if clock.is_playing {
  "Pause"
} else if clock.year == 0 {
  "Start the clock"
} else if clock.year == last_year {
  "Watch again"
} else {
  "Go on"
}

pub view Timeline() {
  <div class="timeline">
    <button class.primary={clock.year < last_year} on.click={clock.play_or_pause()}>
      <Icon name={if clock.is_playing { icons.pause } else { icons.play }}/>
      {@play_label}
    </button>
    <div class="track">
      <input
        type="range"
        aria-label="Year"
        min="0"
        max={last_year}
        value={clock.wanted_year}
        on.input={clock.go_to(value)}
      />
      <Marks/>
      <TurningPoints/>
    </div>
    <p class="year">"Year {clock.year}"</p>
  </div>
}

fn percent_along(year: Int) -> F64 { F64(year) * 100.0 / F64(last_year) }

// A mark above the slider for each year with later pieces, which goes there to change them.
view Marks() {
  <div class="marks">
    for mark in marks.of_plan(garden.plan) {
      label = "Change the pieces of year {mark.year}"
      <button
        class="plain"
        aria-label={label}
        data-tip={label}
        style.left="{percent_along(mark.year)}%"
        style.bottom="{mark.row}em"
        on.click={hand.take_up(mark.kind, mark.year)}
      ></button>
    }
  </div>
}

// How far a year's dot can be pointed at, as a share of the slider. That's halfway to the next dot
// on one side, which is -1 for the left and 1 for the right.
fn percent_reach(year: Int, side: Int) -> F64 {
  gaps = clock.turning_points.map(turning => (turning.year - year) * side).filter(gap => gap > 0)
  percent_along(gaps.min() else last_year) / 2.0
}

// The year of the dot whose middle is nearest to an event on the row of dots.
fn nearest_year(event: PointerEvent) -> Int? {
  years = clock.turning_points.map(turning => turning.year)
  years.min_by(year => (event.width * percent_along(year) / 100.0 - event.x).abs())
}

// A dot under the slider for each turning point, which goes to its year. A press can slip from one
// dot to the next, so the row takes a pointer's clicks, and a dot takes those of the keys.
view TurningPoints() {
  // A browser shifts a tap's click toward a button, so this goes by where the pointer lifted.
  var lifted_at: Int? = none

  fn follow_click(event: PointerEvent) {
    nearest = @lifted_at.take() else nearest_year(event) else return
    if event.click_count > 0 { clock.go_to(nearest) }
  }

  <div
    class="turning-points"
    role="presentation"
    on.pointerup={@lifted_at = nearest_year(event)}
    on.click={follow_click(event)}
  >
    for index, turning in clock.turning_points key index {
      label = "Year {turning.year}: {turning.text}"
      <button
        class="plain"
        aria-label={label}
        data-tip={label}
        style.left="{percent_along(turning.year)}%"
        on.click={if event.click_count == 0 { clock.go_to(turning.year) }}
      >
        <span
          style.--left-reach="{percent_reach(turning.year, -1)}cqw"
          style.--right-reach="{percent_reach(turning.year, 1)}cqw"
        ></span>
      </button>
    }
  </div>
}
