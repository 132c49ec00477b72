// The clock's button and slider, and the count of the water.
import icons { Icon }
import ../rules/history { last_year }
import ../state/clock

pub live play_label: Text = if clock.is_playing {
  "Pause"
} else if clock.year == 0 {
  "Start the clock"
} else if clock.year == last_year {
  "Watch again"
} else {
  "Go on"
}

pub view Timeline() {
  <div class="timeline">
    <button class="primary" on.click={clock.play_or_pause()}>
      <Icon name={if clock.is_playing { icons.pause } else { icons.play }}/>
      {@play_label}
    </button>
    <input
      type="range"
      aria-label="Year"
      min="0"
      max={last_year}
      value={clock.wanted_year}
      on.input={clock.go_to(value)}
    />
    <p class="year">"Year {clock.year}"</p>
  </div>
  <p class="ledger">
    "Units of water: "
    <b>{clock.now.entered.with_commas()}</b>
    " came in = "
    <b>{clock.now.pooled.with_commas()}</b>
    " pooled + "
    <b>{clock.now.left.with_commas()}</b>
    " left the slope"
  </p>
}
