// One site's pieces as they're being worked on, with the steps that Undo can take back.
import extra/undo
import ./examples { example }
import ./plan { Plan }

// A link's plan lies over the person's own. Undo and Redo bring back both together.
type Spread { own: Plan, lent: Plan? = none }

pub type Desk { spread: Spread, steps: undo.History<Spread> }

pub fn Desk.new(own: Plan) -> Desk {
  claim result.own() == own and result.shown() == own

  Desk { spread: Spread { own }, steps: undo.History<Spread>.new() }
}

// The plan to save. It may be just the example, which isn't the person's own work.
pub fn Desk.own(self) -> Plan { @spread.own }

pub fn Desk.shown(self) -> Plan { @spread.lent else @spread.own }

// Whether the pieces on show are the person's own work, so that a win with them earns a tick.
pub fn Desk.shows_own_work(self) -> Bool {
  spec on_show = @shown()
  claim result
    == (on_show.site == @own().site
      and is_permutation(on_show.pieces, @own().pieces)
      and not is_permutation(on_show.pieces, example(on_show.site).pieces))

  @shown().is_like(@own()) and not is_example(@shown())
}

// Whether a link's plan is lying over pieces that the person laid themselves.
pub fn Desk.hides_own_work(self) -> Bool {
  not (@shown().is_like(@own()) or @own().pieces.is_empty() or is_example(@own()))
}

fn is_example(laid: Plan) -> Bool { laid.is_like(example(laid.site)) }

// Makes a plan the person's own, as one step.
pub fn Desk.adopt(edit self, changed: Plan) {
  claim @own() == changed and @shown() == changed
  claim @shows_own_work() == not is_permutation(changed.pieces, example(changed.site).pieces)

  @step_to(Spread { own: changed })
}

// Shows someone else's plan, as one step.
pub fn Desk.borrow(edit self, linked: Plan) {
  claim @own() == old @own() and @shown() == linked

  // Looking at a link never gets anyone the credit for pieces that they didn't already have.
  claim if @shows_own_work() { is_permutation(linked.pieces, old @own().pieces) }

  if linked != @shown() { @step_to(Spread { ..@spread, lent: linked }) }
}

// Goes back to the person's own plan, as one step.
pub fn Desk.give_back(edit self) {
  claim @own() == old @own() and @shown() == @own()

  if @spread.lent is not none { @step_to(Spread { own: @own() }) }
}

// Takes up what another tab has saved. The old steps go, since undoing one would erase that.
pub fn Desk.catch_up(edit self, saved: Plan) {
  claim @own() == saved
  claim if saved == old @own() { identical(self, old self) }

  if saved == @own() { return }
  lent = copy @spread.lent
  self = Desk(saved)
  if lent is some(linked) { @borrow(linked) }
}

fn Desk.step_to(edit self, next: Spread) { @steps.record(replace(edit @spread, next)) }

pub fn Desk.can_undo(self) -> Bool { @steps.can_undo() }

pub fn Desk.can_redo(self) -> Bool { @steps.can_redo() }

pub fn Desk.undo(edit self) -> Bool { @steps.undo(edit @spread) }

pub fn Desk.redo(edit self) -> Bool { @steps.redo(edit @spread) }
