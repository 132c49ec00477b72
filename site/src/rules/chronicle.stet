// The turning points of a run, noted as the years go by.
import ./baths { Bath }
import ./grid
import ./history { Snapshot, Years }
import ./sites { Site }
import ./slope

// A pool has to have had this share of the water for its loss to be news.
const least_percent = 20

pub data Entry { year: Int, key text: Text }

pub type Chronicle {
  pub readonly entries: List<Entry> = [],
  // The largest share of the water that each marked spot has had.
  best_percents: Map<Text, Int> = Map(),
}

pub fn Chronicle.new() -> Chronicle { Chronicle {} }

// Notes whatever has happened for the first time in the last of `years`.
pub fn Chronicle.note_year(edit self, site: Site, years: Years) {
  now = years[years.size - 1].value
  var news = landmarks(now)
  var covered = List<Bath>()
  for bath in baths.measure(site, years) {
    best = max(@best_percents.get(bath.letter) else 0, bath.percent_fed)
    @best_percents[bath.letter] = best
    if bath.depth_cm == 0 { continue }
    news.append(news_of(bath, covered, best, now))
    covered.push(bath)
  }

  for text in news {
    if not @entries.any(entry => entry.text == text) {
      @entries.push(Entry { year: now.year, text })
    }
  }
}

fn landmarks(now: Snapshot) -> List<Text> {
  var deepest = 0, tallest = 0, news = List<Text>()
  for cell in 0..grid.cell_count {
    deepest = max(deepest, now.depth_cm(cell))
    if now.flow[cell] > 0 and not grid.is_edge(cell) {
      tallest = max(tallest, slope.steepest_drop(now.surface, cell) / grid.units_per_cm)
    }
  }

  if deepest >= 20 { news.push("A pool is 20 cm deep.") }
  if deepest >= 100 { news.push("A pool is a meter deep.") }
  if tallest >= 50 { news.push("A waterfall is half a meter high.") }
  if tallest >= 100 { news.push("A waterfall is a meter high.") }
  news
}

// The news of a covered ring. `others` are the covered rings that have already been told of.
fn news_of(bath: Bath, others: [Bath], best_percent: Int, now: Snapshot) -> List<Text> {
  var news: List<Text> = ["A pool covers {bath.letter}."]
  if bath.is_deep_enough { news.push("{bath.letter} is deep enough for a bath.") }
  if best_percent >= least_percent and bath.percent_fed * 2 <= best_percent {
    news.push("Half of {bath.letter}'s water has been stolen farther up.")
  }

  is_in_pool = now.pools_over([grid.cell_at(bath.point)])
  if others.first_where(other => is_in_pool[grid.cell_at(other.point)]) is some(joined) {
    news.push("{joined.letter} and {bath.letter} share one pool.")
  }

  news
}
