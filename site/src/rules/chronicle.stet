// The turning points of a run, noted as the years go by.
import ./baths { Bath }
import ./grid
import ./history { Snapshot, Years }
import ./piece { Piece }
import ./plan { Plan }
import ./slope

// A pool has to have had this share of the water for its loss to be news.
const least_percent = 20

pub data Entry { year: Int, text: Text }

pub type Chronicle { pub readonly entries: List<Entry> = [] }

pub fn Chronicle.new() -> Chronicle { Chronicle {} }

// Notes the pieces of the last of `years`, and whatever else happened then for the first time.
// That replaces anything that was noted of this year or a later one.
pub fn Chronicle.note_year(edit self, laid: Plan, years: Years) {
  now = years[years.size - 1].value
  @entries.retain(entry => entry.year < now.year)
  if now.year == 0 { return }
  for later in laid.pieces_in(now.year) {
    @entries.push(Entry { year: now.year, text: landing(later, now) })
  }

  var news = landmarks(now)
  var covered = List<Bath>()
  for ring, bath in baths.measure(laid.site, years) {
    if bath.depth_cm == 0 { continue }
    best = baths.best_percent_fed(years, ring)
    news.append(news_of(bath, covered, best, @has_told(theft_from(bath)), now))
    covered.push(bath)
  }

  for text in news {
    if not @has_told(text) { @entries.push(Entry { year: now.year, text }) }
  }
}

fn Chronicle.has_told(self, text: Str) -> Bool { @entries.any(entry => entry.text == text) }

fn landing(later: Piece, now: Snapshot) -> Text {
  if now.lifts.any((cell, _) => later.lift(cell) > 0) { return "A {later.kind.name} is laid." }
  "A {later.kind.name} falls in a pool, and changes nothing."
}

fn landmarks(now: Snapshot) -> List<Text> {
  // No water has fallen from a piece that has only just landed.
  var surface: grid.Field = now.surface
  for cell, lift in now.lifts { surface[cell] -= lift }

  var deepest = 0, tallest = 0, news = List<Text>()
  for cell in 0..grid.cell_count {
    deepest = max(deepest, now.depth_cm(cell))
    if now.flow[cell] > 0 and not grid.is_edge(cell) {
      tallest = max(tallest, slope.steepest_drop(surface, cell) / grid.units_per_cm)
    }
  }

  if deepest >= 20 { news.push("A pool is 20 cm deep.") }
  if deepest >= 100 { news.push("A pool is a meter deep.") }
  if tallest >= 50 { news.push("A waterfall is half a meter high.") }
  if tallest >= 100 { news.push("A waterfall is a meter high.") }
  news
}

// The news of a covered ring. `others` are the covered rings that have already been told of.
fn news_of(
  bath: Bath,
  others: [Bath],
  best_percent: Int,
  was_robbed: Bool,
  now: Snapshot,
) -> List<Text> {
  var news: List<Text> = ["A pool covers {bath.letter}."]
  if bath.is_deep_enough { news.push("{bath.letter} is deep enough for a bath.") }
  if best_percent >= least_percent and bath.percent_fed * 2 <= best_percent {
    news.push(theft_from(bath))
  }

  if was_robbed and bath.percent_fed * 10 >= best_percent * 9 {
    news.push("{bath.letter} has its water back.")
  }

  is_in_pool = now.pools_over([grid.cell_at(bath.point)])
  if others.first_where(other => is_in_pool[grid.cell_at(other.point)]) is some(joined) {
    news.push("{joined.letter} and {bath.letter} share one pool.")
  }

  news
}

fn theft_from(bath: Bath) -> Text { "Half of {bath.letter}'s water has been stolen farther up." }
