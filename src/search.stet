// Solves a scheme on each of its cycles, and chooses the one whose bands take the largest share.
import ./cycles { is_tried }
import ./fitting { fit }
import ./plans { Plan, is_green_wave, is_on_the_clock }
import ./road { Both, Road, Span, Tenths }
import ./scheme { Scheme, all_fit, fits }
import ./solver { solve }

// `at` is the first site that doesn't fit in the cycle.
pub type Outcome = too_short(at: Size) | no_band | bands(widths: Both<Span>)

pub data Trial { cycle: Tenths, outcome: Outcome }

pub data Solution { road: Road, plan: Plan }

// `chosen` is none if no cycle has a two-way band.
pub data Findings { trials: List<Trial>, chosen: Solution? }

fn Solution.widths(self) -> Both<Span> {
  proved require is_on_the_clock(@road, @plan)

  Both { outbound: @plan.bands.outbound.width, inbound: @plan.bands.inbound.width }
}

// Multiplies out the two fractions, so that nothing is rounded.
fn Solution.has_larger_share(self, other: Solution) -> Bool {
  proved require is_on_the_clock(@road, @plan), is_on_the_clock(other.road, other.plan)

  ours = @widths()
  theirs = other.widths()
  (ours.outbound + ours.inbound) * other.road.cycle
    > (theirs.outbound + theirs.inbound) * @road.cycle
}

fn try_cycle(scheme: Scheme, cycle: Tenths) -> (Outcome, Solution?) {
  claim is_outcome(result.0, scheme, cycle)
  claim (result.1 is not none) == (result.0 is :bands(_))
  claim if result.1 is some(found) {
    found.road.cycle == cycle
      and is_solution(found, scheme)
      and result.0 is :bands(widths)
      and are_widths(widths, found.plan)
  }

  if scheme.sites.find_where(site => site.shortest_cycle() > cycle) is some(at) {
    return (:too_short(at), none)
  }

  road = fit(scheme, cycle)
  plan = solve(road) else return (:no_band, none)
  solution = Solution { road, plan }
  (:bands(solution.widths()), solution)
}

pub fn best_cycle(scheme: Scheme) -> Findings {
  claim result.trials.map(trial => trial.cycle) == scheme.cycles.list()
  claim every trial in result.trials { is_outcome(trial.outcome, scheme, trial.cycle) }
  claim every trial in result.trials { is_no_better(trial, result.chosen) }
  claim if result.chosen is some(best) {
    is_tried(scheme.cycles, best.road.cycle) and is_solution(best, scheme)
  }

  var trials = List<Trial>(), chosen: Solution? = none
  cycles = scheme.cycles.list()
  for at, cycle in cycles {
    invariant every trial in trials { is_no_better(trial, chosen) }
    invariant if chosen is some(best) {
      is_tried(scheme.cycles, best.road.cycle)
        and is_solution(best, scheme)
        and at > 0
        and best.road.cycle <= cycles[at - 1]
    }

    (outcome, found) = try_cycle(scheme, cycle)
    trials.push(Trial { cycle, outcome })

    // The shortest cycles come first, so a tie keeps the shorter one.
    solution = found else continue
    if chosen is some(best) and not solution.has_larger_share(best) { continue }
    chosen = solution
  }

  Findings { trials, chosen }
}

// The road is the scheme fitted to one cycle, and the plan is the one that the solver gives for it.
pub spec fn is_solution(found: Solution, scheme: Scheme) -> Bool {
  all_fit(scheme, found.road.cycle)
    and found.road == fit(scheme, found.road.cycle)
    and solve(found.road) == found.plan
    and is_on_the_clock(found.road, found.plan)
    and is_green_wave(found.road, found.plan)
}

pub spec fn is_outcome(outcome: Outcome, scheme: Scheme, cycle: Tenths) -> Bool {
  match outcome {
    :too_short(at) => at < scheme.sites.size
      and not fits(scheme.sites[at], cycle)
      and every site in scheme.sites[..at] { fits(site, cycle) }
    :no_band => all_fit(scheme, cycle)
      and every plan: Plan { not is_green_wave(fit(scheme, cycle), plan) }
    :bands(widths) => all_fit(scheme, cycle)
      and solve(fit(scheme, cycle)) is some(plan)
      and are_widths(widths, plan)
  }
}

spec fn are_widths(widths: Both<Span>, plan: Plan) -> Bool {
  widths.outbound == plan.bands.outbound.width and widths.inbound == plan.bands.inbound.width
}

spec fn is_no_better(trial: Trial, chosen: Solution?) -> Bool {
  :bands(widths) = trial.outcome else return true
  chosen is some(best) and is_preferred(best, widths.outbound + widths.inbound, trial.cycle)
}

// Compares a solution with bands of this total width on this cycle. Its share is larger, or else
// it's the same and its cycle is no longer.
pub spec fn is_preferred(best: Solution, total: Int, cycle: Int) -> Bool {
  ours = (best.plan.bands.outbound.width + best.plan.bands.inbound.width) * cycle
  theirs = total * best.road.cycle
  ours > theirs or (ours == theirs and best.road.cycle <= cycle)
}

// What that means for the planner. If any safe offsets give a two-way band on any cycle that's
// tried, a cycle is chosen, and those offsets don't beat its plan.
pub proof fn no_cycle_does_better(scheme: Scheme, cycle: Tenths, other: Plan) {
  spec found = best_cycle(scheme)
  spec total = other.bands.outbound.width + other.bands.inbound.width

  require is_tried(scheme.cycles, cycle), all_fit(scheme, cycle)
  require is_green_wave(fit(scheme, cycle), other)

  claim found.chosen is some(best) and is_preferred(best, total, cycle)

  spec at = scheme.cycles.list().find(cycle) else 0
  spec trial = found.trials[at]
  prove is_outcome(trial.outcome, scheme, cycle)
  prove trial.outcome is :bands(widths) and widths.outbound + widths.inbound >= total
}
