// One site's pieces as they're being worked on, with the steps that Undo can take back.
import extra/undo
import ./examples { example }
import ./plan { Plan }

// A link's plan lies over the one that the site keeps. Undo and Redo bring back both together.
type Spread { kept: Plan, lent: Plan? = none }

pub type Desk { spread: Spread, steps: undo.History<Spread> }

pub fn Desk.new(kept: Plan) -> Desk {
  claim result.kept() == kept and result.shown() == kept

  Desk { spread: Spread { kept }, steps: undo.History<Spread>.new() }
}

// The plan to save. It may be just the example, which isn't the person's own work.
pub fn Desk.kept(self) -> Plan { @spread.kept }

pub fn Desk.shown(self) -> Plan { @spread.lent else @spread.kept }

// Whether the pieces on show are the person's own work, so that a win with them earns a tick.
pub fn Desk.shows_own_work(self) -> Bool {
  spec on_show = @shown()
  claim result
    == (on_show.site == @kept().site
      and is_permutation(on_show.pieces, @kept().pieces)
      and not is_permutation(on_show.pieces, example(on_show.site).pieces))

  @shown().is_like(@kept()) and not is_example(@shown())
}

// Whether a link's plan is lying over pieces that the person laid themselves.
pub fn Desk.hides_own_work(self) -> Bool {
  not (@shown().is_like(@kept()) or @kept().pieces.is_empty() or is_example(@kept()))
}

fn is_example(laid: Plan) -> Bool { laid.is_like(example(laid.site)) }

// Has the site keep a plan, as one step.
pub fn Desk.adopt(edit self, changed: Plan) {
  claim @kept() == changed and @shown() == changed
  claim @shows_own_work() == not is_permutation(changed.pieces, example(changed.site).pieces)

  @step_to(Spread { kept: changed })
}

// Shows someone else's plan, as one step.
pub fn Desk.borrow(edit self, linked: Plan) {
  claim @kept() == old @kept() and @shown() == linked

  // Looking at a link never gets anyone the credit for pieces that they didn't already have.
  claim if @shows_own_work() { is_permutation(linked.pieces, old @kept().pieces) }

  if linked != @shown() { @step_to(Spread { ..@spread, lent: linked }) }
}

// Goes back to the plan that's kept, as one step.
pub fn Desk.give_back(edit self) {
  claim @kept() == old @kept() and @shown() == @kept()

  if @spread.lent is not none { @step_to(Spread { kept: @kept() }) }
}

// Takes up what another tab has saved. The old steps go, since undoing one would erase that.
pub fn Desk.catch_up(edit self, saved: Plan) {
  claim @kept() == saved
  claim if saved == old @kept() { identical(self, old self) }

  if saved == @kept() { return }
  lent = copy @spread.lent
  self = Desk(saved)
  if lent is some(linked) { @borrow(linked) }
}

fn Desk.step_to(edit self, next: Spread) { @steps.record(replace(edit @spread, next)) }

pub fn Desk.can_undo(self) -> Bool { @steps.can_undo() }

pub fn Desk.can_redo(self) -> Bool { @steps.can_redo() }

pub fn Desk.undo(edit self) -> Bool { @steps.undo(edit @spread) }

pub fn Desk.redo(edit self) -> Bool { @steps.redo(edit @spread) }
