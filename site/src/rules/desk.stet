// One site's pieces as they're being worked on, with the steps that Undo can take back.
import extra/undo
import ./plan { Plan }

// A link's plan lies over the person's own. Undo and Redo bring back both together.
type Spread { own: Plan, lent: Plan? = none }

pub type Desk { spread: Spread, steps: undo.History<Spread> }

pub fn Desk.new(own: Plan) -> Desk {
  claim result.own() == own and result.shown() == own

  Desk { spread: Spread { own }, steps: undo.History<Spread>.new() }
}

// The plan to save.
pub fn Desk.own(self) -> Plan { @spread.own }

pub fn Desk.shown(self) -> Plan { @spread.lent else @spread.own }

// Makes a plan the person's own, as one step.
pub fn Desk.adopt(edit self, changed: Plan) {
  claim @own() == changed and @shown() == changed

  @step_to(Spread { own: changed })
}

// Shows someone else's plan, as one step.
pub fn Desk.borrow(edit self, linked: Plan) {
  claim @own() == old @own() and @shown() == linked

  if linked != @shown() { @step_to(Spread { ..@spread, lent: linked }) }
}

// Goes back to the person's own plan, as one step.
pub fn Desk.give_back(edit self) {
  claim @own() == old @own() and @shown() == @own()

  if @spread.lent is not none { @step_to(Spread { own: @own() }) }
}

// Takes up what another tab has saved. The old steps go, since undoing one would erase that.
pub fn Desk.catch_up(edit self, saved: Plan) {
  claim @own() == saved
  claim if saved == old @own() { identical(self, old self) }

  if saved == @own() { return }
  lent = copy @spread.lent
  self = Desk(saved)
  if lent is some(linked) { @borrow(linked) }
}

fn Desk.step_to(edit self, next: Spread) { @steps.record(replace(edit @spread, next)) }

pub fn Desk.can_undo(self) -> Bool { @steps.can_undo() }

pub fn Desk.can_redo(self) -> Bool { @steps.can_redo() }

pub fn Desk.undo(edit self) -> Bool { @steps.undo(edit @spread) }

pub fn Desk.redo(edit self) -> Bool { @steps.redo(edit @spread) }
