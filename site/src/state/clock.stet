// The years that have been worked out, and the one that's showing.
import ../rules/baths
import ../rules/chronicle { Chronicle }
import ../rules/history { Run, Year, last_year }
import ../rules/ledger
import ../rules/piece { LayingYear }
import ./garden

const time_for_a_year = 70ms

// After a jump, this many years are worked out between one look at the page and the next.
const years_at_once = 4

var run = Run(garden.plan)
var chronicle = Chronicle()
pub var wanted_year: Year = 0
pub var is_playing = false

// Whether the clock has been stopped for a change to the wanted year's pieces, as year 0 always is.
pub var is_tending = true

pub live years = @run.years
pub live year = min(@wanted_year, @years.size - 1)
pub live now = @years[@year]
pub live seeded = history.seeded_ground(@years[..=@year])
pub live is_moving = @is_playing or @year < @wanted_year
pub live baths = baths.measure(garden.plan.site, @years[..=@year])
pub live turning_points = @chronicle.turning_points
pub live water = ledger.of_year(@run, @year)
pub live is_won = baths.is_won(garden.plan.site, @years[..=@year])

// The years on show never belong to a plan that has since changed, or go past the last.
tested claim @run.plan == garden.plan and @run.years.size <= last_year + 1

// Forgets the years that have been worked out, since another plan is on show.
pub fn start_over() {
  go_to(0)
  @run = Run(garden.plan)
  @chronicle = Chronicle()
}

// Goes to the earliest year whose pieces have changed, and keeps the years before it.
pub fn follow_change() {
  if @run.plan.first_change(garden.plan) is some(first) { tend(first) }
  @run = @run.replanned(garden.plan)
  @chronicle.note_year(garden.plan, @run.years)
}

pub fn go_to(target: Year) {
  @is_playing = false
  @is_tending = target == 0
  @wanted_year = target
}

pub fn tend(target: LayingYear) {
  go_to(target)
  @is_tending = true
}

// A jump that's under way goes on to its year. The last year takes no pieces, so it goes to year 0.
pub fn stop_to_tend() {
  tend(LayingYear.of(if @is_playing { @year } else { @wanted_year }) else 0)
}

pub fn play_or_pause() {
  if @is_playing { return go_to(@year) }
  @wanted_year = if @year == last_year { 0 } else { @year }
  @is_playing = true
  @is_tending = false
}

task tick {
  run while @is_playing

  while @year < last_year {
    await sleep(time_for_a_year)
    @wanted_year = min(@year + 1, last_year)
  }

  @is_playing = false
}

task catch_up {
  loop {
    await until @year < @wanted_year
    for _ in 0..min(years_at_once, @wanted_year - @year) {
      @run.pass_year()
      @chronicle.note_year(garden.plan, @run.years)
    }

    await sleep(5ms)
  }
}
