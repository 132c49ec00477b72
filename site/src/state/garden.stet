// The site that's open, and what's been laid on it.
import extra/undo
import ../rules/examples { example }
import ../rules/plan { Plan }
import ../rules/sites { Site }
import ./clock
import ./notebook

pub var plan = notebook.plan_for(notebook.last_site())
var steps = undo.History<Plan>.new()

pub live can_undo = @steps.can_undo()
pub live can_redo = @steps.can_redo()

pub fn visit(site: Site) {
  if site == @plan.site { return }
  notebook.note_visit(site)
  @plan = notebook.plan_for(site)
  @steps.clear()
  clock.start_over()
}

// Takes up a changed plan, as one step that can be undone.
pub fn adopt(changed: Plan) {
  if changed == @plan { return }
  @steps.record(replace(edit @plan, changed))
  save_and_restart()
}

// Shows someone else's plan. It isn't saved over the person's own unless they change it.
pub fn borrow(linked: Plan) {
  visit(linked.site)
  @steps.change(edit @plan, it => it = linked)
  clock.start_over()
}

fn save_and_restart() {
  notebook.note_plan(@plan)
  clock.start_over()
}

task remember_win {
  run while clock.is_won

  notebook.note_win(@plan.site)
}

pub fn step_back() {
  if @steps.undo(edit @plan) { save_and_restart() }
}

pub fn step_forward() {
  if @steps.redo(edit @plan) { save_and_restart() }
}

pub fn clear() { adopt(Plan(@plan.site)) }

pub fn lay_example() {
  adopt(example(@plan.site))
  clock.go_to(0)
}
