// Chooses the offsets that give the widest two-way band.
//
// The sites affect each other only through the bands, so the search is over one number, the
// *phase*: the time from the start of the outbound band to the end of the inbound one. At a site,
// three times can be traded against each other:
//
//   - the green that's left before the outbound band arrives,
//   - the green that's left after the inbound band has gone, and
//   - in a single lane, the extra all-red that follows the inbound green.
//
// Going once around the cycle shows that they add up to `ideal_phase - phase`, modulo the cycle.
// That sum, the site's *loss*, comes out of the room that it has for the two bands together. The
// best phase makes some site's loss zero, so only one phase per site has to be tried.
part proofs/solver

import ./clock { wrap_part, wrap_small, wrapped }
import ./plans { Band, Plan, is_as_wide, is_green_wave, is_on_the_clock }
import ./road { Both, Direction, Road, Site, Span, Tenths, is_workable }
import ./travel { Arrival, ExactTime, JourneyTime, exact_time, rounded_down, rounded_up }

// A phase isn't wrapped, but it stays well within 64 bits.
type Phase = Int where -(1 << 61) <= it <= 1 << 61

// What one site allows. Its *lag* is the time from the start of its outbound green to the start of
// its inbound green.
data Gate {
  arrival: Both<JourneyTime>,  // rounded down
  usable: Both<Span>,          // the green, less a tenth if the arrival falls between two tenths
  longest_lag: Span,
  spare: Span,  // how much shorter the lag may be
}

fn Gate.new(site: Site, arrival: Both<Arrival>, cycle: Tenths) -> Gate {
  proved require is_workable(site, cycle)

  var longest_lag = 0, shortest_lag = 0
  if site.lane is some(lane) {
    shortest_lag = site.green.outbound + lane.all_red.outbound
    longest_lag = cycle - site.green.inbound - lane.all_red.inbound
  }

  Gate {
    arrival: Both { outbound: arrival.outbound.earliest, inbound: arrival.inbound.earliest },
    usable: Both {
      outbound: site.green.outbound - arrival.outbound.uncertainty(),
      inbound: site.green.inbound - arrival.inbound.uncertainty(),
    },
    longest_lag,
    spare: longest_lag - shortest_lag,
  }
}

fn Gate.room(self) -> Int { @usable.outbound + @usable.inbound + @spare }

fn Gate.ideal_phase(self) -> Phase {
  @arrival.outbound + @longest_lag + @usable.inbound - @arrival.inbound
}

fn Gate.loss(self, phase: Phase, cycle: Tenths) -> Int { (@ideal_phase() - phase).floor_mod(cycle) }

// Returns the largest total of the two widths that every gate has room for at this phase.
fn capacity(gates: [Gate], phase: Phase, cycle: Tenths) -> Int {
  require gates.size > 0
  claim has_room(gates, phase, result, cycle) and not has_room(gates, phase, result + 1, cycle)

  var least = gates[0].room() - gates[0].loss(phase, cycle)
  for gate in gates { least = min(least, gate.room() - gate.loss(phase, cycle)) }
  least
}

data Alignment { phase: Phase, capacity: Int }

fn best_alignment(gates: [Gate], cycle: Tenths) -> Alignment {
  require gates.size > 0
  claim has_room(gates, result.phase, result.capacity, cycle)
  claim fits_no_ideal_phase(gates, result.capacity + 1, cycle)

  var best = Alignment { phase: 0, capacity: capacity(gates, 0, cycle) }
  for at, gate in gates {
    invariant every tried in 0..at {
      not has_room(gates, exact_ideal_phase(gates[tried]), best.capacity + 1, cycle)
    }

    phase = gate.ideal_phase()
    candidate = Alignment { phase, capacity: capacity(gates, phase, cycle) }
    if candidate.capacity > best.capacity { best = candidate }
  }

  best
}

fn narrowest_green(gates: [Gate], direction: Direction) -> Span {
  require gates.size > 0
  claim every gate in gates { result <= gate.usable.get(direction) }
  claim any gate in gates { result == gate.usable.get(direction) }

  var least = gates[0].usable.get(direction)
  for gate in gates { least = min(least, gate.usable.get(direction)) }
  least
}

// Shares out as much of `available` as the limits allow, as evenly as they allow.
fn share(available: Int, limit: Both<Span>) -> Both<Span> {
  require available >= 0

  total = min(available, limit.outbound + limit.inbound)
  outbound = (total - total / 2).clamp(total - limit.inbound, limit.outbound)
  Both { outbound, inbound: total - outbound }
}

// `lead` is the time from the start of a site's outbound green to the band's arrival.
data Setting { lead: Span, lag: Span }

// Spreads the loss so that each band is as near to the middle of its green as it can be. A band
// then touches the edge of a green only where it has no room to move.
fn Gate.setting(self, phase: Phase, widths: Both<Span>, cycle: Tenths) -> Setting {
  proved require can_hold(self, phase, widths, cycle)
  claim suits(self, result, phase, widths, cycle)

  outbound_play = @usable.outbound - widths.outbound
  inbound_play = @usable.inbound - widths.inbound
  play = outbound_play + inbound_play

  // Long greens may also fit a whole cycle further on, and nearer to the middle.
  var loss = @loss(phase, cycle)
  if 2 * loss + cycle < play + @spare { loss += cycle }

  in_all_red = (loss - play / 2).clamp(0, @spare)
  in_greens = loss - in_all_red
  lead = choose_lead(in_greens, Both { outbound: outbound_play, inbound: inbound_play })
  proof wrap_part(exact_ideal_phase(self) - phase, inbound_play + in_all_red + lead, cycle)

  Setting { lead, lag: @longest_lag - in_all_red }
}

// Returns the outbound green's part of a loss, from the middle of the range that the play allows.
fn choose_lead(loss: Int, play: Both<Span>) -> Span {
  require 0 <= loss <= play.outbound + play.inbound
  claim result <= play.outbound and 0 <= loss - result <= play.inbound

  least = max(0, loss - play.inbound)
  most = min(play.outbound, loss)

  // A range of one tenth has no middle, so take the end that pinches less.
  if most == least + 1 and edges_touched(most, loss, play) < edges_touched(least, loss, play) {
    return most
  }

  (least + most) / 2
}

// Counts the edges of the two bands that would meet the edge of a green.
fn edges_touched(lead: Span, loss: Int, play: Both<Span>) -> Int {
  require lead <= loss

  trail = loss - lead
  [lead, play.outbound - lead, trail, play.inbound - trail].count(gap => gap == 0)
}

// Starts the clock when the first outbound signal turns green.
fn lay_out(gates: [Gate], phase: Phase, widths: Both<Span>, cycle: Tenths) -> Plan {
  require gates.size > 0
  proved require every gate in gates { can_hold(gate, phase, widths, cycle) }
  claim result.bands.outbound.width == widths.outbound
  claim result.bands.inbound.width == widths.inbound
  claim all_admit(gates, result, cycle)
  claim every both in result.offsets { 0 <= both.outbound < cycle and 0 <= both.inbound < cycle }
  claim if gates[0].arrival.outbound == 0 { result.offsets[0].outbound == 0 }

  outbound_start = gates[0].setting(phase, widths, cycle).lead
  inbound_start = (outbound_start + phase - widths.inbound).floor_mod(cycle)
  bands = Both {
    outbound: Band { start: outbound_start, width: widths.outbound },
    inbound: Band { start: inbound_start, width: widths.inbound },
  }

  var offsets = List<Both<Int>>()
  for at, gate in gates {
    setting = gate.setting(phase, widths, cycle)
    outbound = (outbound_start + gate.arrival.outbound - setting.lead).floor_mod(cycle)
    offsets.push(Both { outbound, inbound: (outbound + setting.lag).floor_mod(cycle) })
    proof setting_is_admitted(gate, setting, phase, widths, offsets[at], bands, cycle)
  }

  Plan { offsets, bands }
}

fn gates_of(road: Road) -> List<Gate> {
  claim are_gates_of(result, road)

  arrivals = travel.arrivals(road)
  List.filled_by(road.sites.size, at => Gate(road.sites[at], arrivals[at], road.cycle))
}

// Returns none if there's no two-way band.
pub fn solve(road: Road) -> Plan? {
  claim if result is some(plan) { is_green_wave(road, plan) }
  claim if result is some(plan) {
    is_on_the_clock(road, plan) and plan.offsets[0].outbound == 0
  }

  claim every other: Plan {
    if is_green_wave(road, other) { result is some(plan) and is_as_wide(plan, other) }
  }

  gates = gates_of(road)
  best = best_alignment(gates, road.cycle)
  limit = Both {
    outbound: narrowest_green(gates, :outbound),
    inbound: narrowest_green(gates, :inbound),
  }

  prove every other: Plan {
    if is_green_wave(road, other) { is_within(other, limit, best.capacity) }
  } by {
    nothing_is_wider(road, gates, other, limit, best.capacity)
  }

  if best.capacity < 2 { return none }
  widths = share(best.capacity, limit)
  if widths.outbound < 1 or widths.inbound < 1 { return none }

  // If short greens leave some of the capacity unused, a range of phases works. Take its middle.
  unused = best.capacity - widths.outbound - widths.inbound
  phase = best.phase - unused / 2

  plan = lay_out(gates, phase, widths, road.cycle)
  proof gates_decide(road, gates, plan)
  plan
}
