// The site that's open, and what's been laid on it.
import widgets/toasts
import ../rules/desk { Desk }
import ../rules/examples { example }
import ../rules/plan { Plan }
import ../rules/sites { Site }
import ./clock
import ./notebook

var desk = Desk(notebook.plan_for(notebook.last_site()))

// The desks of the sites that have been left, so that Undo still works on coming back.
var shelved = Map<Site, Desk>()

pub live plan = @desk.shown()
pub live is_own_work = @desk.shows_own_work()
pub live can_undo = @desk.can_undo()
pub live can_redo = @desk.can_redo()

live saved_plan = notebook.plan_for(@plan.site)

pub fn visit(site: Site) {
  if site == @plan.site { return }
  notebook.note_visit(site)
  @desk.give_back()
  saved = notebook.plan_for(site)
  left = replace(edit @desk, @shelved.swap_remove(site) else Desk(saved))
  @shelved[left.kept().site] = left
  @desk.catch_up(saved)
  clock.start_over()
}

// Takes up a changed plan, as one step that can be undone.
pub fn adopt(changed: Plan) {
  if changed == @plan { return }
  if @desk.hides_own_work() {
    toasts.show(
      "That replaced your own pieces on this slope. Undo it to keep them.",
      kind: :warning,
    )
  }

  @desk.adopt(changed)
  save_and_regrow()
}

// Shows someone else's plan. It isn't saved over the kept one unless it's changed.
pub fn borrow(linked: Plan) {
  visit(linked.site)
  @desk.borrow(linked)
  clock.start_over()
}

// This isn't the slot's `on.outside_change`, since that can run halfway through this tab's own
// save, when what's saved is still older than the desk.
task follow_other_tabs {
  restart on @saved_plan

  before = copy @plan
  @desk.catch_up(@saved_plan)
  if @plan != before { clock.start_over() }
}

fn save_and_regrow() {
  notebook.note_plan(@desk.kept())
  clock.follow_change()
}

task remember_win {
  run while clock.is_won and @is_own_work

  notebook.note_win(@plan.site)
}

pub fn step_back() {
  if @desk.undo() { save_and_regrow() }
}

pub fn step_forward() {
  if @desk.redo() { save_and_regrow() }
}

pub fn clear() {
  adopt(Plan(@plan.site))
  clock.go_to(0)
}

pub fn lay_example() {
  adopt(example(@plan.site))
  clock.go_to(0)
}
