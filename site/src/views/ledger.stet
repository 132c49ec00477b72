// The line under the slider, which counts the water.
import ../rules/history { last_year }
import ../rules/ledger { Share }
import ../rules/sites
import ../rules/slope { weekly_water, weeks_a_year }
import ../state/clock
import ../state/garden

// A figure, with the sign or the heading before it and its words after, as they're written.
type Term { before: Text, figure: Text, after: Text }

fn Term.new(lead: Str, units: Int, words: Str) -> Term {
  Term { before: "{lead} ", figure: units.with_commas(), after: " {words}" }
}

fn terms(entered: Int, water: ledger.Ledger, left: Int) -> List<Term> {
  rings = sites.rings(garden.plan.site)
  var parts = water.shares.map(share => (share.units, "in {share.letters(rings)}"))
  parts.push((water.elsewhere, if rings.is_empty() { "pooled" } else { "in other pools" }))
  parts.push((left, "left the slope"))

  var found: List<Term> = [Term("Units of water:", entered, "came in")]
  for index, (units, words) in parts {
    found.push(Term(if index == 0 { "=" } else { "+" }, units, words))
  }

  found
}

// The line with each ring in a pool of its own, and every figure as long as a figure can be.
fn longest_line() -> Text {
  units = last_year * weeks_a_year * weekly_water
  shares =
    List.filled_by(sites.rings(garden.plan.site).size, ring => Share { rings: [ring], units })
  terms(units, ledger.Ledger { shares, elsewhere: units }, units)
    .map(term => (term.before + term.figure + term.after).replace(" ", "\u{a0}"))
    .join(" ")
}

pub view Ledger() {
  <div class="ledger-room" data-longest={longest_line()}>
    <p class="ledger">
      for index, term in terms(clock.now.entered, clock.water, clock.now.left) key index {
        if index > 0 { " " }
        <span>{term.before} <b>{term.figure}</b> {term.after}</span>
      }
    </p>
  </div>
}
