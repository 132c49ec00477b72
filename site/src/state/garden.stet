// The site that's open, and what's been laid on it.
import ../rules/examples { example }
import ../rules/plan { Plan }
import ../rules/sites { Site }
import ./clock

pub var plan = example(:open)

pub fn visit(site: Site) {
  if site == @plan.site { return }
  @plan = Plan(site)
  clock.start_over()
}

pub fn lay_example() {
  @plan = example(@plan.site)
  clock.start_over()
}
