// Works out every green of a scheme for one cycle.
import ./queues { cars_let_in, could_back_into, next_site, queue_length }
import ./road { Both, Direction, Road, Site, Span, Tenths, road_beyond }
import ./scheme { Scheme, all_fit, fits }

const second = 10  // tenths

// Shares out the `spare` seconds in proportion to the stated greens. What one green's limit leaves
// over goes to the other.
fn share_seconds(spare: Span, stated: Both<Tenths>, limit: Both<Span>) -> Both<Span> {
  outbound_part = (spare * stated.outbound).ceil_div(stated.outbound + stated.inbound)
  outbound = min(max(outbound_part, spare - limit.inbound), limit.outbound)
  Both { outbound, inbound: min(spare - outbound, limit.inbound) }
}

// Returns how many of the `spare` seconds a lane's green can take, for the road beyond to hold its
// cars.
fn growth_limit(scheme: Scheme, at: Size, direction: Direction, spare: Span) -> Span {
  proved require at < scheme.sites.size
  claim result <= spare and can_grow(scheme, at, direction, result)
  claim result == spare or not can_grow(scheme, at, direction, result + 1)

  beyond = road_beyond(scheme.links, at, direction) else return spare
  longest = queues.longest_green(beyond.length)
  stated = scheme.sites[at].times.get(direction)
  if stated > longest { 0 } else { min((longest - stated) / second, spare) }
}

fn grown_greens(scheme: Scheme, at: Size, cycle: Tenths) -> Both<Tenths> {
  proved require at < scheme.sites.size and fits(scheme.sites[at], cycle)
  proved require scheme.sites[at].lane is not none
  claim are_grown(result, scheme, at, cycle)

  site = scheme.sites[at]
  spare = (cycle - site.shortest_cycle()) / second
  limit = Both {
    outbound: growth_limit(scheme, at, :outbound, spare),
    inbound: growth_limit(scheme, at, :inbound, spare),
  }

  growth = share_seconds(spare, site.times, limit)
  Both {
    outbound: site.times.outbound + growth.outbound * second,
    inbound: site.times.inbound + growth.inbound * second,
  }
}

fn fitted_greens(scheme: Scheme, at: Size, cycle: Tenths) -> Both<Tenths> {
  proved require at < scheme.sites.size and fits(scheme.sites[at], cycle)
  claim are_fitted(result, scheme, at, cycle)

  site = scheme.sites[at]
  match site.timing {
    :green => site.times
    :green_at_least => grown_greens(scheme, at, cycle)
    :red => Both { outbound: cycle - site.times.outbound, inbound: cycle - site.times.inbound }
  }
}

pub fn fit(scheme: Scheme, cycle: Tenths) -> Road {
  proved require all_fit(scheme, cycle)
  claim result.cycle == cycle and is_fitted(result, scheme)

  sites = List.filled_by(scheme.sites.size, at => Site {
    name: scheme.sites[at].name,
    green: fitted_greens(scheme, at, cycle),
    lane: scheme.sites[at].lane,
  })

  Road(cycle, sites, scheme.links)
}

// The road is the scheme's, with the same lanes and all-reds, and its greens follow the rules.
pub spec fn is_fitted(road: Road, scheme: Scheme) -> Bool {
  road.links == scheme.links
    and road.sites.size == scheme.sites.size
    and every at, site in road.sites {
      site.name == scheme.sites[at].name
        and site.lane == scheme.sites[at].lane
        and are_fitted(site.green, scheme, at, road.cycle)
    }
}

spec fn are_fitted(green: Both<Tenths>, scheme: Scheme, at: Int, cycle: Int) -> Bool {
  if not (0 <= at < scheme.sites.size) { return false }
  stated = scheme.sites[at].times
  match scheme.sites[at].timing {
    :green => green == stated
    :green_at_least => are_grown(green, scheme, at, cycle)
    :red => green.outbound + stated.outbound == cycle and green.inbound + stated.inbound == cycle
  }
}

// Each green grows by whole seconds that it can take. It gets less than its part only if it's full,
// and a second is left over only if both are.
spec fn are_grown(green: Both<Tenths>, scheme: Scheme, at: Int, cycle: Int) -> Bool {
  if not (0 <= at < scheme.sites.size) { return false }
  lane = scheme.sites[at].lane else return false
  stated = scheme.sites[at].times
  both = stated.outbound + stated.inbound
  spare = (cycle - both - lane.all_red.outbound - lane.all_red.inbound) / 10
  outbound_part = (spare * stated.outbound + both - 1) / both
  outbound = (green.outbound - stated.outbound) / 10
  inbound = (green.inbound - stated.inbound) / 10
  is_outbound_full = not can_grow(scheme, at, :outbound, outbound + 1)
  is_inbound_full = not can_grow(scheme, at, :inbound, inbound + 1)
  green.outbound == stated.outbound + 10 * outbound
    and green.inbound == stated.inbound + 10 * inbound
    and can_grow(scheme, at, :outbound, outbound)
    and can_grow(scheme, at, :inbound, inbound)
    and outbound + inbound <= spare
    and (outbound >= outbound_part or is_outbound_full)
    and (inbound >= spare - outbound_part or is_inbound_full)
    and (outbound + inbound == spare or (is_outbound_full and is_inbound_full))
}

// Says whether a lane's stated green may be this many seconds longer.
spec fn can_grow(scheme: Scheme, at: Int, direction: Direction, seconds: Int) -> Bool {
  if not (0 <= at < scheme.sites.size) or seconds < 0 { return false }
  next = next_site(at, direction)
  if seconds == 0 or not (0 <= next < scheme.sites.size) { return true }
  green = scheme.sites[at].times.get(direction) + 10 * seconds
  queue_length(cars_let_in(green)) <= scheme.links[min(at, next)].length
}

// What those rules mean for the planner.

// No green that was asked for is shortened, and no lane's all-reds change. A green whose queue is
// warned of is just as it was stated, on the same roads, so no queue warning is due to fitting.
pub proof fn fitting_does_no_harm(road: Road, scheme: Scheme, at: Size, direction: Direction) {
  require is_fitted(road, scheme), at < road.sites.size

  spec stated = scheme.sites[at]
  spec green = road.sites[at].green.get(direction)
  claim road.sites[at].lane == stated.lane
  claim stated.timing is :red or green >= stated.times.get(direction)
  claim if could_back_into(road, at, direction) { green == stated.times.get(direction) }
}

// If a road's cycle and greens are typed in, fitting gives back that same road.
pub proof fn typing_in_a_road_gives_that_road(road: Road, typed: Scheme) {
  require typed.links == road.links, typed.sites.size == road.sites.size
  require every at, site in road.sites {
    typed.sites[at].name == site.name
      and typed.sites[at].lane == site.lane
      and typed.sites[at].timing is :green
      and typed.sites[at].times == site.green
  }

  claim all_fit(typed, road.cycle) and fit(typed, road.cycle) == road
}
