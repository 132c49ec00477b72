import random
import test_tabs { BrowserTab, css }
import ../rules/piece { Piece }
import ../visitor {
  click_at, nudge_first, open_link, open_site, pieces_left, press_on_slope, shown_code, site_shown,
  spot_of,
}

with test_tabs

test "a pebble that's laid in one tab doesn't erase the twigs that were laid in another" {
  set_time_limit(120s)
  (first, second) = (open_site("The stair"), open_site("The stair"))
  click_at(first, spot_of(:stair, 5.0, 9.0))
  click_at(first, spot_of(:stair, 15.0, 9.0))
  second.press("p")
  click_at(second, spot_of(:stair, 15.0, 15.0))
  first.reload()
  expect pieces_left(first) == "×1 ×1"
}

test "pieces that an example replaced can be brought back after a look at another site" {
  set_time_limit(120s)
  tab = open_site("The stair")
  click_at(tab, spot_of(:stair, 5.0, 9.0))
  for label in ["Show me a way", "Dry flank", "The stair"] { tab.click(label) }
  tab.press("ctrl+z")
  expect shown_code(tab) == "twig-500-900-0-300"
}

test "a tab that comes back to a site finds what another tab has laid there meanwhile" {
  set_time_limit(120s)
  (first, second) = (open_site("The stair"), open_site("The stair"))
  click_at(first, spot_of(:stair, 5.0, 9.0))
  first.click("Dry flank")
  click_at(second, spot_of(:stair, 15.0, 9.0))
  first.click("The stair")
  expect pieces_left(first) == "×1 ×2" and first.is_disabled("Undo")
}

test "a piece is kept along with a save that its tab hadn't yet heard of" {
  set_time_limit(120s)
  tab = open_site("The stair")
  unheard = `{"last_site":"flank","codes":{"flank":"pebble-900-400-0-300"},"won":[]}`
  tab.store(:local, "terraces", unheard, is_heard: false)
  click_at(tab, spot_of(:stair, 5.0, 9.0))
  expect shown_code(tab) == "twig-500-900-0-300" and kept_code(tab) == "twig-500-900-0-300"
  expect tab.is_enabled("Undo")
  tab.click("Dry flank")
  expect shown_code(tab) == "pebble-900-400-0-300"
}

test "a link's win earns its tick once another tab has made those pieces one's own" {
  set_time_limit(300s)
  watching = open_link("slope=first&pieces=twig-1200-930-0-400")
  working = open_site("First bath")
  working.visit("/?slope=first&pieces=twig-1225-955-0-400")
  nudge_first(working, ["left"])
  expect watching.count(css(".verdict.won")) == 1 and watching.count(css(".tick")) == 0
  nudge_first(working, ["up"])
  expect watching.count(css(".tick")) == 1 and working.count(css(".tick")) == 1
}

test "a tick outlasts a save by a tab that hadn't yet heard of it" {
  set_time_limit(120s)
  tab = open_site("The stair")
  tab.store(:local, "terraces", two_ticks, is_heard: false)
  perform(tab, each(:lay, :example, :look_away))
  tab.reload()
  expect tab.count(css(".tick")) == 2
}

test "a site whose saved code is cut short loses its pieces, and nothing else is lost" {
  set_time_limit(120s)
  tab = open_site("First bath")
  saved = `{"last_site":"first","codes":{"first":"twig-1200","stair":"twig-500-900-0-300"},"won":["first"]}`
  tab.store(:local, "terraces", saved, is_heard: false)
  tab.reload()
  expect site_shown(tab) == "First bath ✓" and shown_code(tab) == ""
  tab.click("The stair")
  expect shown_code(tab) == "twig-500-900-0-300"
}

const two_ticks = `{"last_site":"stair","codes":{},"won":["stair","ridge"]}`

type Step = lay | clear | example | follow_link | undo | redo | look_away | reload

const linked = Plan(:stair, [Piece { kind: :pebble, x: 900, y: 400 }])

// What the person sees, and what they'd find if they came back tomorrow.
type Version { shown: Plan, kept: Plan }

// A plain model of one site in one tab. Undo and Redo only move `at`.
type Model { versions: List<Version>, at: Int = 0 }

fn Model.new(kept: Plan) -> Model { Model { versions: [Version { shown: kept, kept }] } }

fn Model.now(self) -> Version { @versions[@at] }

fn Model.add(edit self, shown: Plan, kept: Plan) {
  if shown == @now().shown { return }
  @versions.truncate(@at + 1)
  @versions.push(Version { shown, kept })
  @at += 1
}

fn Model.follow(edit self, step: Step) {
  (shown, kept) = (copy @now().shown, copy @now().kept)
  match step {
    :lay => {
      added = Piece { kind: :twig, x: 1200, y: 900 + 40 * shown.pieces.size }
      laid = Plan(:stair, shown.pieces + [added])
      @add(laid, laid)
    }
    :clear => @add(Plan(:stair), Plan(:stair))
    :example => @add(example(:stair), example(:stair))
    :follow_link => {
      self = Model(kept)
      @add(linked, kept)
    }
    :undo => @at = max(@at - 1, 0)
    :redo => @at = min(@at + 1, @versions.size - 1)
    :look_away => @add(kept, kept)
    :reload => self = Model(kept)
  }
}

// Another tab has saved these pieces. They show at once, unless a link's are lying over them.
fn Model.hear(edit self, kept: Plan) {
  before = copy @now()
  if kept == before.kept { return }
  self = Model(kept)
  if before.shown != before.kept { @add(before.shown, kept) }
}

fn perform(tab: BrowserTab, step: Step) {
  match step {
    :lay => press_on_slope(tab, ["t", "enter"])
    :clear => if tab.is_enabled("Clear") { tab.click("Clear") }
    :example => tab.click("Show me a way")
    :follow_link => tab.visit("/?slope=stair&pieces={linked.code()}")
    :undo => tab.press("ctrl+z")
    :redo => tab.press("ctrl+shift+z")
    :look_away => for title in ["Dry flank", "The stair"] {
      tab.click(css(`[role="tab"]`, showing: title))
    }
    :reload => tab.reload()
  }
}

fn kept_code(tab: BrowserTab) -> Text {
  saved = tab.stored(:local, "terraces") else ""
  rest = saved.cut_text(`"stair":"`).1 else return ""
  rest.cut('"').0
}

// Undo and Redo come up most, since they only matter after something else.
fn draw_steps(seed: Int) -> List<Step> {
  var rng = random.new(seed)
  likely: List<Step> = [:lay, :lay, :undo, :undo, :undo, :redo]
  choices = likely + Step.all
  List.filled_by(40, _ => choices[rng.below(choices.size)])
}

test "whatever someone does, the browser keeps the last pieces that they laid and didn't undo" {
  set_time_limit(900s)
  tab = open_site("The stair")
  tab.store(:local, "terraces", two_ticks)
  var model = Model(Plan(:stair))
  for step in draw_steps(each(1..=3)) {
    perform(tab, step)
    model.follow(step)
    expect shown_code(tab) == model.now().shown.code()
    expect kept_code(tab) == model.now().kept.code()
    expect tab.count(css(".tick")) == 2  // No step takes one away.
  }
}

test "two tabs that take turns both work on the pieces that were laid last" {
  set_time_limit(900s)
  tabs = [open_site("The stair"), open_site("The stair")]
  var models = [Model(Plan(:stair)), Model(Plan(:stair))]
  for turn, step in draw_steps(each(4..=5)) {
    (active, idle) = (turn / 3 % 2, 1 - turn / 3 % 2)
    perform(tabs[active], step)
    models[active].follow(step)
    kept = copy models[active].now().kept
    models[idle].hear(kept)
    for at, tab in tabs { expect shown_code(tab) == models[at].now().shown.code() }
    expect kept_code(tabs[idle]) == kept.code()
  }
}
