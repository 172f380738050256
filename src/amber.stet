// Finds the all-reds that are too short for a car that enters a single lane on amber.
//
// Amber is the first part of an all-red. What counts is the plan's all-red, and not the stated one.
import ./plans { Plan, all_red_after, is_on_the_clock, is_safe, shows_green }
import ./road { Direction, Road, clears }

const amber_time = 30  // tenths of a second

// An all-red that's shorter than it needs to be.
pub data Shortfall { needed: Int, all_red: Int }

// Checks the all-red that follows this direction's green at site `at`.
pub fn shortfall(road: Road, plan: Plan, at: Size, direction: Direction) -> Shortfall? {
  proved require is_on_the_clock(road, plan), is_safe(road, plan), at < road.sites.size
  claim (result is not none) == leaves_too_little(road, plan, at, direction)
  claim if result is some(found) {
    found.needed == all_red_needed(road, at, direction)
      and found.all_red == all_red_after(road, plan, at, direction)
  }

  lane = try road.sites[at].lane
  needed = lane.stretch.time_to_clear(direction) + amber_time
  all_red = plan.all_red(road, at, direction)
  if all_red < needed { Shortfall { needed, all_red } } else { none }
}

// A direction needs its driving time through the lane, rounded up to a tenth, and 3 s of amber.
pub spec fn all_red_needed(road: Road, at: Int, direction: Direction) -> Int {
  if not (0 <= at < road.sites.size) { return 0 }
  lane = road.sites[at].lane else return 0
  lane.stretch.time_to_clear(direction) + 30
}

pub spec fn leaves_too_little(road: Road, plan: Plan, at: Int, direction: Direction) -> Bool {
  0 <= at < road.sites.size
    and road.sites[at].lane is not none
    and all_red_after(road, plan, at, direction) < all_red_needed(road, at, direction)
}

// What that means for the cars. Unless the planner is warned, one that enters as late as 3 s after
// the tenth `green` has left the lane by any later tenth in which the opposing signal is green.
pub proof fn a_car_on_amber_gets_out(
  road: Road,
  plan: Plan,
  at: Size,
  direction: Direction,
  green: Int,
  opposing: Int,
) {
  require is_safe(road, plan), not leaves_too_little(road, plan, at, direction)
  require shows_green(road, plan, at, direction, green)
  require shows_green(road, plan, at, direction.opposite(), opposing), green <= opposing
  claim if road.sites[at].lane is some(lane) {
    clears(lane.stretch, direction, opposing - (green + 1 + 30))
  }

  if road.sites[at].lane is not none {
    // The plan's whole all-red lies between the two.
    prove opposing - (green + 1) >= all_red_after(road, plan, at, direction)
  }
}

// Stating the all-red that a warning asks for ends that warning, whatever the offsets then are.
pub proof fn stating_enough_is_enough(road: Road, plan: Plan, at: Size, direction: Direction) {
  require is_safe(road, plan), at < road.sites.size
  require road.sites[at].lane is some(lane)
    and lane.all_red.get(direction) >= all_red_needed(road, at, direction)
  claim not leaves_too_little(road, plan, at, direction)
}
