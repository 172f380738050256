// Works out every green of a scheme for one cycle.
import ./road { Both, Road, Site, Tenths }
import ./scheme { Scheme, fits }

fn fitted_greens(scheme: Scheme, at: Size, cycle: Tenths) -> Both<Tenths> {
  proved require at < scheme.sites.size and fits(scheme.sites[at], cycle)

  site = scheme.sites[at]
  match site.timing {
    :green => site.times
    :red => Both { outbound: cycle - site.times.outbound, inbound: cycle - site.times.inbound }
  }
}

pub fn fit(scheme: Scheme, cycle: Tenths) -> Road {
  proved require every site in scheme.sites { fits(site, cycle) }

  sites = List.filled_by(scheme.sites.size, at => Site {
    name: scheme.sites[at].name,
    green: fitted_greens(scheme, at, cycle),
    lane: scheme.sites[at].lane,
  })

  Road(cycle, sites, scheme.links)
}
