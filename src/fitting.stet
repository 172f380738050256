// Works out every green of a scheme for one cycle.
import ./queues
import ./road { Both, Direction, Road, Site, Span, Tenths }
import ./scheme { Scheme, fits }

const second = 10  // tenths

// Shares out the `spare` seconds in proportion to the stated greens. What one green's limit leaves
// over goes to the other.
fn share_seconds(spare: Span, stated: Both<Tenths>, limit: Both<Span>) -> Both<Span> {
  outbound_part = (spare * stated.outbound).ceil_div(stated.outbound + stated.inbound)
  outbound = min(max(outbound_part, spare - limit.inbound), limit.outbound)
  Both { outbound, inbound: min(spare - outbound, limit.inbound) }
}

// Returns how many of the `spare` seconds a lane's green can take, for the road beyond to hold its
// cars.
fn growth_limit(scheme: Scheme, at: Size, direction: Direction, spare: Span) -> Span {
  proved require at < scheme.sites.size

  link = scheme.links.get(if direction is :outbound { at } else { at - 1 }) else return spare
  longest = queues.longest_green(link.length)
  stated = scheme.sites[at].times.get(direction)
  if stated > longest { 0 } else { min((longest - stated) / second, spare) }
}

fn grown_greens(scheme: Scheme, at: Size, cycle: Tenths) -> Both<Tenths> {
  proved require at < scheme.sites.size and fits(scheme.sites[at], cycle)

  site = scheme.sites[at]
  spare = (cycle - site.shortest_cycle()) / second
  limit = Both {
    outbound: growth_limit(scheme, at, :outbound, spare),
    inbound: growth_limit(scheme, at, :inbound, spare),
  }

  growth = share_seconds(spare, site.times, limit)
  Both {
    outbound: site.times.outbound + growth.outbound * second,
    inbound: site.times.inbound + growth.inbound * second,
  }
}

fn fitted_greens(scheme: Scheme, at: Size, cycle: Tenths) -> Both<Tenths> {
  proved require at < scheme.sites.size and fits(scheme.sites[at], cycle)

  site = scheme.sites[at]
  match site.timing {
    :green => site.times
    :green_at_least => grown_greens(scheme, at, cycle)
    :red => Both { outbound: cycle - site.times.outbound, inbound: cycle - site.times.inbound }
  }
}

pub fn fit(scheme: Scheme, cycle: Tenths) -> Road {
  proved require every site in scheme.sites { fits(site, cycle) }

  sites = List.filled_by(scheme.sites.size, at => Site {
    name: scheme.sites[at].name,
    green: fitted_greens(scheme, at, cycle),
    lane: scheme.sites[at].lane,
  })

  Road(cycle, sites, scheme.links)
}
