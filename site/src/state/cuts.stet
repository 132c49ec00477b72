// Where each site's cut has been left. That isn't saved.
import ../rules/cut { Cut }
import ../rules/point { Point }
import ../rules/sites { Site }
import ./garden

var placed = Map<Site, Cut>()

pub live line: Cut = @placed.get(garden.plan.site) else first_cut(garden.plan.site)

pub fn place(changed: Cut) { @placed[garden.plan.site] = changed }

fn first_cut(site: Site) -> Cut {
  cut.through(sites.rings(site).first()?.point else Point { x: 11.5, y: 14.6 })
}
