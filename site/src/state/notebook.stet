// What the browser keeps between visits.
import json { Json }
import storage
import ../rules/examples { example }
import ../rules/plan { Plan }
import ../rules/sites { Site }

// Sites are saved by name and plans by code, so that both are checked again when they're read.
data Notes { last_site: Text = "", codes: Map<Text, Text> = Map(), won: List<Text> = [] }
Notes is Json

live notes = storage.slot("terraces", Notes {})

pub fn last_site() -> Site { Site.from_name(@notes.value.last_site) else :open }

pub fn plan_for(site: Site) -> Plan {
  fresh = if site == :open { example(site) } else { Plan(site) }
  code = @notes.value.codes.get(site.name) else return fresh
  plan.from_code(site, code) else fresh
}

pub fn has_won(site: Site) -> Bool { @notes.value.won.has(site.name) }

pub fn note_visit(site: Site) { @notes.change(it => it.last_site = site.name) }

pub fn note_plan(laid: Plan) { @notes.change(it => it.codes[laid.site.name] = laid.code()) }

pub fn note_win(site: Site) {
  if not has_won(site) { @notes.change(it => it.won.push(site.name)) }
}
