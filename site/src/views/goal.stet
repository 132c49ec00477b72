// The choice of site, what's wanted there, and how it's going.
import widgets/tabs
import ../rules/baths { Bath }
import ../rules/history { last_year }
import ../rules/sites { Site }
import ../state/clock
import ../state/garden
import ../state/notebook

live site = garden.plan.site

pub view SiteTabs() {
  <tabs.Tabs
    id="sites"
    aria-label="Slopes"
    items={Site.all}
    selected={@site}
    on.select={garden.visit(value)}
  >
    view label(choice) {
      {choice.title}
      if notebook.has_won(choice) { <span class="tick" role="img" aria-label="won">"✓"</span> }
    }
  </tabs.Tabs>
}

pub view Goal() {
  <section>
    <h2>
      match clock.baths.size {
        0 => "Three centuries from a few twigs"
        1 => "Leave a bath {@site.bath_cm} cm deep at the ring"
        else => "Leave a bath {@site.bath_cm} cm deep at each ring"
      }
    </h2>
    <p class="muted">{sites.brief(@site)}</p>
    if not clock.baths.is_empty() {
      <ul>
        for bath in clock.baths { <Gauge bath={bath}/> }
      </ul>
      <div role="status">
        if clock.year == last_year { <Verdict/> }
      </div>
    }
    <div class="row">
      <NextStep/>
      <button class="small" on.click={garden.lay_example()}>
        if @site == :open { "Lay an example" } else { "Show me a way" }
      </button>
      <button class="small" disabled={garden.plan.pieces.is_empty()} on.click={garden.clear()}>
        "Clear"
      </button>
    </div>
  </section>
}

view Gauge(bath: Bath) {
  <li class="gauge" class.full={bath.is_deep_enough}>
    <b>{bath.letter}</b>
    <span class="bar">
      <span style.width="{min(bath.depth_cm * 100 / @site.bath_cm, 100)}%"></span>
    </span>
    <span class="depth">"{bath.depth_cm} cm"</span>
    <small class="muted">"gets {bath.percent_fed}% of the water"</small>
  </li>
}

view Verdict() {
  live missing = clock.baths.filter(bath => not bath.is_deep_enough)

  <p class="verdict" class.won={clock.is_won}>
    if clock.is_won {
      "Three centuries on, every ring has its bath."
      if not garden.is_own_work and not notebook.has_won(@site) {
        " Win it with pieces of your own to earn the tick."
      }
    } else {
      {@missing.map(bath => "{bath.letter} is {@site.bath_cm - bath.depth_cm} cm short.").join(" ")}
      " Slide back to see where the water went."
    }
  </p>
}

view NextStep() {
  if @site == :open or clock.is_won {
    next = Site.all.get(Int(@site) + 1) else :open
    <button class="small" class.primary={clock.year == last_year} on.click={garden.visit(next)}>
      if @site == :open { "Try a challenge" } else { "Next: {next.title}" }
    </button>
  }
}
