// The marks above the slider, one for each year that has later pieces.
import ./piece { Kind, LayingYear }
import ./plan { Plan }

// Any closer than this many years, and one mark would hide another on a small screen.
const least_gap = 15

// `kind` is that of the year's first piece, and row 0 is the one nearest to the slider.
pub data Mark { key year: LayingYear, kind: Kind, row: Int }

pub fn of_plan(laid: Plan) -> List<Mark> {
  var found = List<Mark>()
  for later in laid.pieces.sorted_by(other => other.year) {
    if later.year == 0 or found.last()?.year == later.year { continue }
    var row = 0
    while found.any(mark => mark.row == row and later.year - mark.year < least_gap) { row += 1 }
    found.push(Mark { year: later.year, kind: later.kind, row })
  }

  found
}
