// Measures the layers of each rim that a cut crosses. dams.stet finds the rims, credit.stet decides
// which pieces they're put down to, and story.stet words the result.
import ./credit { Origin, Past }
import ./dams { Dam }
import ./grid { Cell, units_per_cm }
import ./history { Years }
import ./piece { Piece }

pub data Rim {
  // How many cells along the cut it is.
  key step: Int,
  cell: Cell,
  origin: Origin,
  // The last of the later pieces that raised this very cell.
  raised_by: Piece?,
  stone_cm: Int,
  // The pool's greatest depth along the cut, and the year since which that place has been wet.
  depth_cm: Int,
  wet_since: Int,
  // The first year of the decade in which the rim grew fastest, which may not be over yet.
  best_decade: Int,
  last_grew: Int,
}

// The rims of the deepest pools along a cut, in order, as they are in the last of `years`.
pub fn along(cells: [Cell], pieces: [Piece], years: Years) -> List<Rim> {
  dams.along(cells, pieces, years).map(dam => read_layers(dam, Past { pieces, years }))
}

fn read_layers(dam: Dam, past: Past) -> Rim {
  years = past.years
  last = years.size - 1
  heights = stone_heights(dam.cell, years)
  last_grew = heights.partition_point(height => height < heights[last])
  decades = List.filled_by(last.ceil_div(10), decade => decade * 10)
  Rim {
    step: dam.step,
    cell: dam.cell,
    origin: past.origin_of(dam, last_grew),
    raised_by: past.last_to_raise(dam.cell),
    stone_cm: (heights[last] - heights[0]) / units_per_cm,
    depth_cm: years[last].value.depth_cm(dam.deepest),
    wet_since: 1 + (years.find_last_where(year => year.value.depth(dam.deepest) == 0) else 0),
    best_decade: decades.max_by(start => yearly_gain(heights[start..=min(start + 10, last)]))
      else 0,
    last_grew,
  }
}

// A cell's height in each year, without the later pieces, since those aren't stone.
fn stone_heights(cell: Cell, years: Years) -> List<Int> {
  var lifted = 0
  years.map(year => {
    lifted += year.lifts.get(cell) else 0
    Int(year.ground[cell]) - lifted
  })
}

fn yearly_gain(heights: [Int]) -> F64 {
  span = heights.size - 1
  F64(heights[span] - heights[0]) / F64(span)
}
