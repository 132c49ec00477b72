// Links that show someone else the same terraces.
import browser
import router
import widgets/toasts
import ../rules/examples { example }
import ../rules/history { last_year }
import ../rules/plan { Plan }
import ../rules/sites { Site }
import ./clock
import ./garden

pub action copy_link() {
  skip if running

  link = "{page_address()}?slope={garden.plan.site.name}&pieces={garden.plan.code()}"
  if await Clipboard.write(link) {
    toasts.show("Copied a link that grows these very terraces.", kind: :success)
  } else {
    toasts.show("This browser wouldn't copy the link.", kind: :error)
  }
}

fn page_address() -> Text { "{window.location.origin}{window.location.pathname}" }

// The page opens on finished terraces if it has a link's to show, or the showpiece.
pub fn arrive() {
  if router.query("slope") is none {
    if garden.plan == example(:open) { clock.go_to(last_year) }
    return
  }

  if linked_plan() is some(linked) {
    garden.borrow(linked)
    clock.go_to(last_year)
  } else {
    toasts.show("That link is damaged, so here is your own slope.", kind: :warning)
  }

  // Otherwise a reload would bring the link's plan back over any changes to it.
  router.replace("/")
}

fn linked_plan() -> Plan? {
  site = try Site.from_name(try router.query("slope"))
  plan.from_code(site, try router.query("pieces"))
}
