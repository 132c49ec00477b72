// The clock's button and slider, with its marks and its turning points.
import icons { Icon }
import ../rules/history { last_year }
import ../state/clock
import ./marks { Marks }
import ./turning_points { TurningPoints }

pub live play_label: Text = if clock.is_playing {
  "Pause"
} else if clock.year == 0 {
  "Start the clock"
} else if clock.year == last_year {
  "Watch again"
} else {
  "Go on"
}

pub view Timeline() {
  <div class="timeline">
    <button class.primary={clock.year < last_year} on.click={clock.play_or_pause()}>
      <Icon name={if clock.is_playing { icons.pause } else { icons.play }}/>
      {@play_label}
    </button>
    <div class="track">
      <input
        type="range"
        aria-label="Year"
        min="0"
        max={last_year}
        value={clock.wanted_year}
        on.input={clock.go_to(value)}
      />
      <Marks/>
      <TurningPoints/>
    </div>
    <p class="year">"Year {clock.year}"</p>
  </div>
}
