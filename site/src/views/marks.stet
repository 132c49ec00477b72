// A mark above the slider for each year with later pieces, which goes there to change them.
import ../rules/marks
import ../rules/track { percent_along }
import ../state/garden
import ../state/hand

pub view Marks() {
  <div class="marks">
    for mark in marks.of_plan(garden.plan) {
      label = "Change the pieces of year {mark.year}"
      <button
        class="plain"
        aria-label={label}
        data-tip={label}
        style.left="{percent_along(mark.year)}%"
        style.bottom="{mark.row}em"
        on.click={hand.take_up(mark.kind, mark.year)}
      ></button>
    }
  </div>
}
