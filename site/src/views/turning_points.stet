// A dot under the slider for each turning point, which goes to its year.
import ../rules/track { percent_along, percent_reach }
import ../state/clock

live years = clock.turning_points.map(turning => turning.year)

fn year_under(event: PointerEvent) -> Int? { track.nearest_year(@years, event.x, event.width) }

// A press can slip from one dot to the next, so the row takes a pointer's clicks, and a dot takes
// those of the keys.
pub view TurningPoints() {
  // A browser shifts a tap's click toward a button, so this goes by where the pointer lifted.
  var lifted_at: Int? = none

  fn follow_click(event: PointerEvent) {
    nearest = @lifted_at.take() else year_under(event) else return
    if event.click_count > 0 { clock.go_to(nearest) }
  }

  <div
    class="turning-points"
    role="presentation"
    on.pointerup={@lifted_at = year_under(event)}
    on.click={follow_click(event)}
  >
    for index, turning in clock.turning_points key index {
      label = "Year {turning.year}: {turning.text}"
      <button
        class="plain"
        aria-label={label}
        data-tip={label}
        style.left="{percent_along(turning.year)}%"
        on.click={if event.click_count == 0 { clock.go_to(turning.year) }}
      >
        <span
          style.--left-reach="{percent_reach(@years, turning.year, -1)}cqw"
          style.--right-reach="{percent_reach(@years, turning.year, 1)}cqw"
        ></span>
      </button>
    }
  </div>
}
