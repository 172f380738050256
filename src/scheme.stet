// The roadworks as the planner states them, before the greens are fitted to a cycle.
import ./cycles { Cycles }
import ./road { Both, Direction, Lane, Stretch, Tenths, clears, max_sites }

// What a site's pair of times stands for.
pub type Timing = green | green_at_least | red

pub data StatedSite { name: Text, timing: Timing, times: Both<Tenths>, lane: Lane? = none }
  where if lane is none { timing is not :green_at_least } else { timing is not :red }

// The reasons why a site is refused.
pub type Unworkable =
  | never_red
  | never_green
  | all_red_too_short(direction: Direction, needed: Int)
  | cycle_too_short(needed: Int)
  | too_many_sites

// A lane's stated greens and all-reds fit in the cycle. A plain signal's stated green or red is
// shorter than the cycle.
pub spec fn fits(site: StatedSite, cycle: Int) -> Bool {
  lane = site.lane else return site.times.outbound < cycle and site.times.inbound < cycle
  site.times.outbound + site.times.inbound + lane.all_red.outbound + lane.all_red.inbound <= cycle
}

pub spec fn all_fit(scheme: Scheme, cycle: Int) -> Bool {
  every site in scheme.sites { fits(site, cycle) }
}

pub spec fn is_acceptable(site: StatedSite, cycle: Int) -> Bool {
  lane = site.lane else return fits(site, cycle)
  clears(lane.stretch, :outbound, lane.all_red.outbound)
    and clears(lane.stretch, :inbound, lane.all_red.inbound)
    and fits(site, cycle)
}

pub fn StatedSite.shortest_cycle(self) -> Int {
  claim fits(self, result) and not fits(self, result - 1)

  lane = @lane else return max(@times.outbound, @times.inbound) + 1
  @times.outbound + lane.all_red.outbound + @times.inbound + lane.all_red.inbound
}

fn StatedSite.obstacle(self, cycle: Tenths) -> Unworkable? {
  claim (result is none) == is_acceptable(self, cycle)

  shortest = @shortest_cycle()
  lane = @lane else {
    if shortest <= cycle { return none }
    return if @timing is :red { :never_green } else { :never_red }
  }

  for direction in Direction.all {
    needed = lane.stretch.time_to_clear(direction)
    if lane.all_red.get(direction) < needed { return :all_red_too_short(direction, needed) }
  }

  if shortest > cycle { :cycle_too_short(shortest) } else { none }
}

// `links[i]` is the two-way stretch between `sites[i]` and `sites[i + 1]`. Only the longest
// cycle has to be long enough for every site.
pub type Scheme {
  pub readonly cycles: Cycles,
  pub readonly sites: List<StatedSite>,
  pub readonly links: List<Stretch>,
}
  claim @sites.size == @links.size + 1 and @sites.size <= max_sites
  claim every site in @sites { is_acceptable(site, @cycles.longest()) }

pub fn Scheme.new(cycles: Cycles, take first: StatedSite) -> Scheme {
  claim succeeds == is_acceptable(old first, cycles.longest())
  claim if succeeds { result.cycles == cycles and result.sites == [old first] }

  if first.obstacle(cycles.longest()) is some(obstacle) { fail obstacle }
  Scheme { cycles, sites: [first], links: [] }
}

pub fn Scheme.extend(edit self, link: Stretch, take site: StatedSite) {
  claim succeeds == (is_acceptable(old site, @cycles.longest()) and old @sites.size < max_sites)
  claim @cycles == old @cycles
  claim if succeeds {
    @sites == old @sites + [old site] and @links == old @links + [link]
  }

  if site.obstacle(@cycles.longest()) is some(obstacle) { fail obstacle }
  if @sites.size == max_sites { fail Unworkable.too_many_sites }
  @links.push(link)
  @sites.push(site)
}
