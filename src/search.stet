// Solves a scheme on each of its cycles, and chooses the one whose bands take the largest share.
import ./fitting
import ./plans { Plan }
import ./road { Both, Road, Span, Tenths }
import ./scheme { Scheme }
import ./solver

// `at` is the first site that doesn't fit in the cycle.
pub type Outcome = too_short(at: Size) | no_band | bands(widths: Both<Span>)

pub data Trial { cycle: Tenths, outcome: Outcome }

pub data Solution { road: Road, plan: Plan }

// `chosen` is none if no cycle has a two-way band.
pub data Findings { trials: List<Trial>, chosen: Solution? }

fn Solution.widths(self) -> Both<Span> {
  Both { outbound: @plan.bands.outbound.width, inbound: @plan.bands.inbound.width }
}

// Multiplies out the two fractions, so that nothing is rounded.
fn Solution.has_larger_share(self, other: Solution) -> Bool {
  ours = @widths()
  theirs = other.widths()
  (ours.outbound + ours.inbound) * other.road.cycle
    > (theirs.outbound + theirs.inbound) * @road.cycle
}

fn try_cycle(scheme: Scheme, cycle: Tenths) -> (Outcome, Solution?) {
  if scheme.sites.find_where(site => site.shortest_cycle() > cycle) is some(at) {
    return (:too_short(at), none)
  }

  road = fitting.fit(scheme, cycle)
  plan = solver.solve(road) else return (:no_band, none)
  solution = Solution { road, plan }
  (:bands(solution.widths()), solution)
}

pub fn best_cycle(scheme: Scheme) -> Findings {
  var trials = List<Trial>(), chosen: Solution? = none
  for cycle in scheme.cycles.list() {
    (outcome, found) = try_cycle(scheme, cycle)
    trials.push(Trial { cycle, outcome })

    // The shortest cycles come first, so a tie keeps the shorter one.
    solution = found else continue
    if chosen is some(best) and not solution.has_larger_share(best) { continue }
    chosen = solution
  }

  Findings { trials, chosen }
}
