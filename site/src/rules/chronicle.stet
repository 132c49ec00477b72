// The turning points of a run, noted as the years go by.
import ./baths { Bath }
import ./grid
import ./history { Snapshot, Years }
import ./piece { Piece }
import ./plan { Plan }
import ./slope

// A pool has to have had this share of the water for its loss to be a turning point.
const least_percent = 20

pub data TurningPoint { year: Int, text: Text }

pub type Chronicle { pub readonly turning_points: List<TurningPoint> = [] }

pub fn Chronicle.new() -> Chronicle { Chronicle {} }

// Notes the pieces of the last of `years`, and whatever else happened then for the first time.
// That replaces anything that was noted of this year or a later one.
pub fn Chronicle.note_year(edit self, laid: Plan, years: Years) {
  now = years[years.size - 1].value
  @turning_points.retain(turning => turning.year < now.year)
  if now.year == 0 { return }
  for later in laid.pieces_in(now.year) {
    @turning_points.push(TurningPoint { year: now.year, text: about_piece(later, now) })
  }

  var texts = about_slope(now)
  var covered = List<Bath>()
  for ring, bath in baths.measure(laid.site, years) {
    if bath.depth_cm == 0 { continue }
    best = baths.best_percent_fed(years, ring)
    texts.append(about_ring(bath, covered, best, @has_told(theft_from(bath)), now))
    covered.push(bath)
  }

  for text in texts {
    if not @has_told(text) { @turning_points.push(TurningPoint { year: now.year, text }) }
  }
}

fn Chronicle.has_told(self, text: Str) -> Bool {
  @turning_points.any(turning => turning.text == text)
}

fn about_piece(later: Piece, now: Snapshot) -> Text {
  if now.lifts.any((cell, _) => later.lift(cell) > 0) { return "A {later.kind.name} is laid." }
  "A {later.kind.name} falls in a pool, and changes nothing."
}

fn about_slope(now: Snapshot) -> List<Text> {
  // No water has fallen from a piece that has only just landed.
  var surface: grid.Field = now.surface
  for cell, lift in now.lifts { surface[cell] -= lift }

  var deepest = 0, tallest = 0, texts = List<Text>()
  for cell in 0..grid.cell_count {
    deepest = max(deepest, now.depth_cm(cell))
    if now.flow[cell] > 0 and not grid.is_edge(cell) {
      tallest = max(tallest, slope.steepest_drop(surface, cell) / grid.units_per_cm)
    }
  }

  if deepest >= 20 { texts.push("A pool is 20 cm deep.") }
  if deepest >= 100 { texts.push("A pool is a meter deep.") }
  if tallest >= 50 { texts.push("A waterfall is half a meter high.") }
  if tallest >= 100 { texts.push("A waterfall is a meter high.") }
  texts
}

// What can be said of a covered ring. `others` are the covered rings that have already been told
// of.
fn about_ring(
  bath: Bath,
  others: [Bath],
  best_percent: Int,
  was_robbed: Bool,
  now: Snapshot,
) -> List<Text> {
  var texts: List<Text> = ["A pool covers {bath.letter}."]
  if bath.is_deep_enough { texts.push("{bath.letter} is deep enough for a bath.") }
  if best_percent >= least_percent and bath.percent_fed * 2 <= best_percent {
    texts.push(theft_from(bath))
  }

  if was_robbed and bath.percent_fed * 10 >= best_percent * 9 {
    texts.push("{bath.letter} has its water back.")
  }

  is_in_pool = now.pools_over([grid.cell_at(bath.point)])
  if others.first_where(other => is_in_pool[grid.cell_at(other.point)]) is some(joined) {
    texts.push("{joined.letter} and {bath.letter} share one pool.")
  }

  texts
}

fn theft_from(bath: Bath) -> Text { "Half of {bath.letter}'s water has been stolen farther up." }
