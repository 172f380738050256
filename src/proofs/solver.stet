// Why the solver's plans keep the rules in plans.stet.
part of solver

// The gates say the same as the rules do.

spec fn describes(gate: Gate, road: Road, at: Int) -> Bool {
  if not (0 <= at < road.sites.size) { return false }
  site = road.sites[at]
  outbound = exact_time(road, at, :outbound)
  inbound = exact_time(road, at, :inbound)
  has_lags = if site.lane is some(lane) {
    gate.longest_lag == road.cycle - site.green.inbound - lane.all_red.inbound
      and gate.longest_lag - gate.spare == site.green.outbound + lane.all_red.outbound
  } else {
    gate.longest_lag == 0 and gate.spare == 0
  }

  has_lags
    and 0 <= gate.spare <= gate.longest_lag < road.cycle
    and site.green.outbound < road.cycle
    and site.green.inbound < road.cycle
    and gate.arrival.outbound == rounded_down(outbound)
    and gate.arrival.inbound == rounded_down(inbound)
    and gate.usable.outbound
      == site.green.outbound - (rounded_up(outbound) - rounded_down(outbound))
    and gate.usable.inbound == site.green.inbound - (rounded_up(inbound) - rounded_down(inbound))
}

spec fn are_gates_of(gates: [Gate], road: Road) -> Bool {
  gates.size == road.sites.size and every at, gate in gates { describes(gate, road, at) }
}

// The time from the start of a green until a band arrives.
spec fn lead_of(band: Band, arrival: Int, offset: Int, cycle: Int) -> Int {
  wrapped(band.start + arrival - offset, cycle)
}

spec fn admits(gate: Gate, offsets: Both<Int>, bands: Both<Band>, cycle: Int) -> Bool {
  outbound_lead = lead_of(bands.outbound, gate.arrival.outbound, offsets.outbound, cycle)
  inbound_lead = lead_of(bands.inbound, gate.arrival.inbound, offsets.inbound, cycle)
  lag = wrapped(offsets.inbound - offsets.outbound, cycle)
  gate.longest_lag - gate.spare <= lag <= gate.longest_lag
    and outbound_lead + bands.outbound.width <= gate.usable.outbound
    and inbound_lead + bands.inbound.width <= gate.usable.inbound
}

spec fn all_admit(gates: [Gate], plan: Plan, cycle: Int) -> Bool {
  plan.offsets.size == gates.size
    and every at, gate in gates { admits(gate, plan.offsets[at], plan.bands, cycle) }
}

spec fn site_passes(road: Road, plan: Plan, at: Int, direction: Direction) -> Bool {
  0 <= at < road.sites.size
    and at < plan.offsets.size
    and plans.lets_through(
      plan.bands.get(direction),
      exact_time(road, at, direction),
      plan.offsets[at].get(direction),
      road.sites[at].green.get(direction),
      road.cycle,
    )
}

proof fn gate_decides(road: Road, gate: Gate, plan: Plan, at: Int) {
  require describes(gate, road, at), plan.offsets.size == road.sites.size
  require plan.bands.outbound.width > 0, plan.bands.inbound.width > 0
  claim admits(gate, plan.offsets[at], plan.bands, road.cycle)
    == (plans.keeps_order(road.sites[at], plan.offsets[at], road.cycle)
      and site_passes(road, plan, at, :outbound)
      and site_passes(road, plan, at, :inbound))

  spec offsets = plan.offsets[at]
  spec green = road.sites[at].green
  plans.within_one_green(
    plan.bands.outbound,
    exact_time(road, at, :outbound),
    offsets.outbound,
    green.outbound,
    road.cycle,
  )

  // The same goes for the inbound band.
  plans.within_one_green(
    plan.bands.inbound,
    exact_time(road, at, :inbound),
    offsets.inbound,
    green.inbound,
    road.cycle,
  )
}

proof fn gates_decide(road: Road, gates: [Gate], plan: Plan) {
  require are_gates_of(gates, road), plan.bands.outbound.width > 0, plan.bands.inbound.width > 0
  claim is_green_wave(road, plan) == all_admit(gates, plan, road.cycle)

  if plan.offsets.size == gates.size {
    prove every at, gate in gates {
      admits(gate, plan.offsets[at], plan.bands, road.cycle)
        == (plans.keeps_order(road.sites[at], plan.offsets[at], road.cycle)
          and site_passes(road, plan, at, :outbound)
          and site_passes(road, plan, at, :inbound))
    } by {
      gate_decides(road, gate, plan, at)
    }
  }
}

// A gate that has room for the bands admits the offsets that the solver gives it.

spec fn exact_ideal_phase(gate: Gate) -> Int {
  gate.arrival.outbound + gate.longest_lag + gate.usable.inbound - gate.arrival.inbound
}

spec fn exact_loss(gate: Gate, phase: Int, cycle: Int) -> Int {
  wrapped(exact_ideal_phase(gate) - phase, cycle)
}

spec fn room_at(gate: Gate, phase: Int, cycle: Int) -> Int {
  gate.usable.outbound + gate.usable.inbound + gate.spare - exact_loss(gate, phase, cycle)
}

spec fn has_room(gates: [Gate], phase: Int, total: Int, cycle: Int) -> Bool {
  every gate in gates { total <= room_at(gate, phase, cycle) }
}

spec fn can_hold(gate: Gate, phase: Int, widths: Both<Span>, cycle: Int) -> Bool {
  0 <= gate.spare <= gate.longest_lag < cycle
    and widths.outbound <= gate.usable.outbound
    and widths.inbound <= gate.usable.inbound
    and widths.outbound + widths.inbound <= room_at(gate, phase, cycle)
}

spec fn suits(gate: Gate, setting: Setting, phase: Int, widths: Both<Span>, cycle: Int) -> Bool {
  inbound_arrives = phase - widths.inbound + gate.arrival.inbound
  inbound_green = gate.arrival.outbound - setting.lead + setting.lag
  0 <= setting.lead <= gate.usable.outbound - widths.outbound
    and gate.longest_lag - gate.spare <= setting.lag <= gate.longest_lag
    and wrapped(inbound_arrives - inbound_green, cycle) <= gate.usable.inbound - widths.inbound
}

proof fn setting_is_admitted(
  gate: Gate,
  setting: Setting,
  phase: Int,
  widths: Both<Span>,
  offsets: Both<Int>,
  bands: Both<Band>,
  cycle: Int,
) {
  spec outbound_green = bands.outbound.start + gate.arrival.outbound - setting.lead
  spec inbound_start = bands.outbound.start + phase - widths.inbound

  require can_hold(gate, phase, widths, cycle), suits(gate, setting, phase, widths, cycle)
  require bands.outbound.width == widths.outbound, bands.inbound.width == widths.inbound
  require bands.inbound.start == wrapped(inbound_start, cycle)
  require offsets.outbound == wrapped(outbound_green, cycle)
  require offsets.inbound == wrapped(offsets.outbound + setting.lag, cycle)

  claim admits(gate, offsets, bands, cycle)

  // The outbound lead.
  wrap_part(outbound_green, bands.outbound.start + gate.arrival.outbound, cycle)

  // The lag.
  wrap_part(offsets.outbound + setting.lag, -offsets.outbound, cycle)
  wrap_small(setting.lag, cycle)

  // The inbound lead.
  wrap_part(inbound_start, gate.arrival.inbound - offsets.inbound, cycle)
  wrap_part(offsets.outbound + setting.lag, inbound_start + gate.arrival.inbound, cycle)
  wrap_part(outbound_green, inbound_start + gate.arrival.inbound - setting.lag, cycle)
}

// No other plan does better.

spec fn phase_of(bands: Both<Band>) -> Int {
  bands.inbound.start + bands.inbound.width - bands.outbound.start
}

proof fn admitted_bands_have_room(gate: Gate, offsets: Both<Int>, bands: Both<Band>, cycle: Int) {
  require cycle > 0, admits(gate, offsets, bands, cycle)
  claim bands.outbound.width + bands.inbound.width <= room_at(gate, phase_of(bands), cycle)

  spec outbound_lead = bands.outbound.start + gate.arrival.outbound - offsets.outbound
  spec inbound_lead = bands.inbound.start + gate.arrival.inbound - offsets.inbound
  spec lag = offsets.inbound - offsets.outbound
  spec fixed = gate.longest_lag + gate.usable.inbound - bands.inbound.width
  spec outbound_wrapped = wrapped(outbound_lead, cycle)
  spec inbound_wrapped = wrapped(inbound_lead, cycle)

  // The three times that the top of solver.stet lists add up to the loss, modulo the cycle.
  wrap_part(outbound_lead, fixed - inbound_lead - lag, cycle)
  wrap_part(inbound_lead, fixed + outbound_wrapped - lag, cycle)
  wrap_part(lag, fixed + outbound_wrapped - inbound_wrapped, cycle)
}

spec fn fits_no_ideal_phase(gates: [Gate], total: Int, cycle: Int) -> Bool {
  every gate in gates { not has_room(gates, exact_ideal_phase(gate), total, cycle) }
}

// Returns the position of the smallest loss among the first `count` gates.
spec fn least_loss(gates: [Gate], count: Int, phase: Int, cycle: Int) -> Int {
  claim if 0 < count <= gates.size {
    0 <= result < count and every at in 0..count {
      exact_loss(gates[result], phase, cycle) <= exact_loss(gates[at], phase, cycle)
    }
  }

  if not (1 < count <= gates.size) { return 0 }
  so_far = least_loss(gates, count - 1, phase, cycle)
  is_less = exact_loss(gates[count - 1], phase, cycle) < exact_loss(gates[so_far], phase, cycle)
  if is_less { count - 1 } else { so_far }
}

// Moving the phase on until the smallest loss is zero takes that much off every loss.
proof fn only_ideal_phases_matter(gates: [Gate], phase: Int, total: Int, cycle: Int) {
  require cycle > 0, gates.size > 0, fits_no_ideal_phase(gates, total, cycle)
  claim not has_room(gates, phase, total, cycle)

  spec nearest = gates[least_loss(gates, gates.size, phase, cycle)]
  spec ideal = exact_ideal_phase(nearest)
  prove every gate in gates {
    exact_loss(gate, ideal, cycle) <= exact_loss(gate, phase, cycle)
  } by {
    wrap_part(exact_ideal_phase(gate) - phase, phase - ideal, cycle)
    wrap_part(ideal - phase, exact_loss(gate, phase, cycle), cycle)
  }
}

spec fn is_within(plan: Plan, limit: Both<Span>, total: Int) -> Bool {
  0 < plan.bands.outbound.width <= limit.outbound
    and 0 < plan.bands.inbound.width <= limit.inbound
    and plan.bands.outbound.width + plan.bands.inbound.width <= total
}

proof fn nothing_is_wider(road: Road, gates: [Gate], other: Plan, limit: Both<Span>, total: Int) {
  require are_gates_of(gates, road), fits_no_ideal_phase(gates, total + 1, road.cycle)
  require any gate in gates { limit.outbound == gate.usable.outbound }
  require any gate in gates { limit.inbound == gate.usable.inbound }
  claim if is_green_wave(road, other) { is_within(other, limit, total) }

  if is_green_wave(road, other) {
    spec phase = phase_of(other.bands)
    gates_decide(road, gates, other)
    prove every at, gate in gates {
      other.bands.outbound.width + other.bands.inbound.width <= room_at(gate, phase, road.cycle)
    } by {
      admitted_bands_have_room(gate, other.offsets[at], other.bands, road.cycle)
    }

    only_ideal_phases_matter(gates, phase, total + 1, road.cycle)
  }
}
