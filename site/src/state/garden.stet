// The site that's open, and what's been laid on it.
import extra/undo
import ../rules/examples { example }
import ../rules/plan { Plan }
import ../rules/sites { Site }
import ./clock

pub var plan = example(:open)
var steps = undo.History<Plan>.new()

pub live can_undo = @steps.can_undo()
pub live can_redo = @steps.can_redo()

pub fn visit(site: Site) {
  if site == @plan.site { return }
  @plan = Plan(site)
  @steps.clear()
  clock.start_over()
}

// Takes up a changed plan, as one step that can be undone.
pub fn adopt(changed: Plan) {
  if changed == @plan { return }
  @steps.record(replace(edit @plan, changed))
  clock.start_over()
}

pub fn step_back() {
  if @steps.undo(edit @plan) { clock.start_over() }
}

pub fn step_forward() {
  if @steps.redo(edit @plan) { clock.start_over() }
}

pub fn clear() { adopt(Plan(@plan.site)) }

pub fn lay_example() {
  adopt(example(@plan.site))
  clock.go_to(0)
}
