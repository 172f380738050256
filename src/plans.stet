// A timing plan for a road, and the rules that it has to keep.
//
// All times are in tenths of a second, on a clock that all the signals
// share and that wraps around at the cycle.
import ./clock { wrap_part, wrapped }
import ./road { Both, Direction, Road, Site, Span, Stretch, Tenths, clears }
import ./travel { ExactTime, exact_time, rounded_down, rounded_up }

// The cars that pass their first signal at `start` or later, and before `start + width`.
pub data Band { start: Int, width: Int }

// `offsets[i]` says when each of the two signals at site i turns green.
pub data Plan { offsets: List<Both<Int>>, bands: Both<Band> }

// Says whether a signal is green during the tenth of a second that begins at `time`.
pub spec fn is_green(time: Int, offset: Int, green: Int, cycle: Int) -> Bool {
  wrapped(time - offset, cycle) < green
}

pub spec fn shows_green(road: Road, plan: Plan, at: Int, direction: Direction, time: Int) -> Bool {
  0 <= at < road.sites.size
    and at < plan.offsets.size
    and is_green(
      time,
      plan.offsets[at].get(direction),
      road.sites[at].green.get(direction),
      road.cycle,
    )
}

// Returns the time on the clock at which a signal stops being green.
pub fn green_end(offset: Span, green: Tenths, cycle: Tenths) -> Span {
  claim result == wrapped(offset + green, cycle)

  (offset + green) % cycle
}

// A lane's signals take turns, with the all-reds between them. Other signals turn green together.
pub spec fn keeps_order(site: Site, offsets: Both<Int>, cycle: Int) -> Bool {
  lag = wrapped(offsets.inbound - offsets.outbound, cycle)
  lane = site.lane else return lag == 0
  site.green.outbound + lane.all_red.outbound <= lag
    and lag + site.green.inbound + lane.all_red.inbound <= cycle
}

pub spec fn is_safe(road: Road, plan: Plan) -> Bool {
  plan.offsets.size == road.sites.size
    and every at, site in road.sites { keeps_order(site, plan.offsets[at], road.cycle) }
}

// The time from the end of a direction's green at a lane to the start of the opposing green.
pub spec fn all_red_after(road: Road, plan: Plan, at: Int, direction: Direction) -> Int {
  if not (0 <= at < road.sites.size and at < plan.offsets.size) { return 0 }
  offset = plan.offsets[at].get(direction)
  opposing_offset = plan.offsets[at].outbound + plan.offsets[at].inbound - offset
  wrapped(opposing_offset - offset, road.cycle) - road.sites[at].green.get(direction)
}

// Returns the all-red that a lane really gets, which may be longer than the stated one.
pub fn Plan.all_red(self, road: Road, at: Size, direction: Direction) -> Int {
  proved require is_on_the_clock(road, self), is_safe(road, self)
  proved require at < road.sites.size and road.sites[at].lane is not none
  claim result == all_red_after(road, self, at, direction)
  claim road.sites[at].lane is some(lane) and result >= lane.all_red.get(direction)

  offset = @offsets[at].get(direction)
  green = road.sites[at].green.get(direction)
  opposing_green = @offsets[at].get(direction.opposite())
  (opposing_green - green_end(offset, green, road.cycle)).floor_mod(road.cycle)
}

// A signal that's `drive` away is green in every tenth in which one of the band's cars reaches it.
pub spec fn lets_through(
  band: Band,
  drive: ExactTime,
  offset: Int,
  green: Int,
  cycle: Int,
) -> Bool {
  every time in band.start + rounded_down(drive)..band.start + band.width + rounded_up(drive) {
    is_green(time, offset, green, cycle)
  }
}

pub spec fn has_band(road: Road, plan: Plan, direction: Direction) -> Bool {
  band = plan.bands.get(direction)
  band.width > 0 and plan.offsets.size == road.sites.size and every at, site in road.sites {
    lets_through(
      band,
      exact_time(road, at, direction),
      plan.offsets[at].get(direction),
      site.green.get(direction),
      road.cycle,
    )
  }
}

pub spec fn is_green_wave(road: Road, plan: Plan) -> Bool {
  is_safe(road, plan) and has_band(road, plan, :outbound) and has_band(road, plan, :inbound)
}

// Every time in the plan is one that the shared clock can show.
pub spec fn is_on_the_clock(road: Road, plan: Plan) -> Bool {
  plan.offsets.size == road.sites.size
    and (every both in plan.offsets {
      0 <= both.outbound < road.cycle and 0 <= both.inbound < road.cycle
    })
    and fits_in_a_cycle(plan.bands.outbound, road.cycle)
    and fits_in_a_cycle(plan.bands.inbound, road.cycle)
}

spec fn fits_in_a_cycle(band: Band, cycle: Int) -> Bool {
  0 <= band.start < cycle and 0 < band.width < cycle
}

// Neither the two bands together nor the narrower one is wider in `other`.
pub spec fn is_as_wide(plan: Plan, other: Plan) -> Bool {
  ours = plan.bands
  theirs = other.bands
  ours.outbound.width + ours.inbound.width >= theirs.outbound.width + theirs.inbound.width
    and min(ours.outbound.width, ours.inbound.width)
      >= min(theirs.outbound.width, theirs.inbound.width)
}

// A band gets through a signal just when it lies within one green, since every signal turns red.
pub proof fn within_one_green(band: Band, drive: ExactTime, offset: Int, green: Int, cycle: Int) {
  spec first = band.start + rounded_down(drive)
  spec end = band.start + band.width + rounded_up(drive)
  spec lead = wrapped(first - offset, cycle)

  require band.width > 0, 0 < green < cycle

  claim lets_through(band, drive, offset, green, cycle) == (lead + end - first <= green)

  if lead + end - first > green {
    spec wait = max(0, green - lead)

    // This is when the first car is stopped.
    prove not is_green(first + wait, offset, green, cycle)
  }
}

// What those rules mean for the cars.

// If a lane's signals are green at these two times, a whole all-red lies between them.
pub proof fn all_reds_are_kept(road: Road, plan: Plan, at: Size, outbound: Int, inbound: Int) {
  require is_safe(road, plan)
  require shows_green(road, plan, at, :outbound, outbound)
  require shows_green(road, plan, at, :inbound, inbound)
  claim if road.sites[at].lane is some(lane) {
    inbound - (outbound + 1) >= lane.all_red.outbound
      or outbound - (inbound + 1) >= lane.all_red.inbound
  }
}

// Says whether a car that entered a lane during the tenth `entered` is out of it by `time`.
spec fn has_left(entered: Int, lane: Stretch, direction: Direction, time: Int) -> Bool {
  clears(lane, direction, time - (entered + 1))
}

// Of two opposing cars that enter a lane on green, one has left it before the other enters.
pub proof fn cars_never_meet_in_a_lane(
  road: Road,
  plan: Plan,
  at: Size,
  outbound: Int,
  inbound: Int,
) {
  require is_safe(road, plan)
  require shows_green(road, plan, at, :outbound, outbound)
  require shows_green(road, plan, at, :inbound, inbound)
  claim if road.sites[at].lane is some(lane) {
    has_left(outbound, lane.stretch, :outbound, inbound)
      or has_left(inbound, lane.stretch, :inbound, outbound)
  }

  all_reds_are_kept(road, plan, at, outbound, inbound)
}

// A car that sets off at any instant of a band, in any cycle, finds each signal green.
pub proof fn a_car_in_a_band_meets_green(
  road: Road,
  plan: Plan,
  direction: Direction,
  at: Size,
  departure: ExactTime,
) {
  spec band = plan.bands.get(direction)
  spec into_band = wrapped(rounded_down(departure) - band.start, road.cycle)
  spec drive = exact_time(road, at, direction)
  spec arrival = rounded_down(travel.sum(departure, drive))

  require has_band(road, plan, direction), at < road.sites.size
  require departure.numerator >= 0, departure.denominator > 0, into_band < band.width

  claim shows_green(road, plan, at, direction, arrival)

  travel.rounding_a_sum(departure, drive)
  spec offset = plan.offsets[at].get(direction)
  spec taken = arrival - rounded_down(departure)
  wrap_part(rounded_down(departure) - band.start, band.start + taken - offset, road.cycle)
}

// `lets_through` asks for no more than that, so "no plan is wider" leaves none out: in each tenth
// that it wants green, one of the band's cars really does arrive.
pub proof fn a_car_arrives_in_every_tenth(band: Band, drive: ExactTime, time: Int) {
  spec departure = departure_to_arrive(time, band, drive)

  require band.start >= 0, band.width > 0, drive.numerator >= 0, drive.denominator > 0
  require band.start + rounded_down(drive) <= time < band.start + band.width + rounded_up(drive)

  claim band.start <= rounded_down(departure) < band.start + band.width
  claim rounded_down(travel.sum(departure, drive)) == time

  if time > band.start + rounded_down(drive) {
    // The car sets off inside the band, and arrives just as the tenth begins.
    prove band.start * drive.denominator <= departure.numerator
    spec arrival = travel.sum(departure, drive)
    prove arrival.numerator == time * arrival.denominator
  }
}

spec fn departure_to_arrive(time: Int, band: Band, drive: ExactTime) -> ExactTime {
  if time == band.start + rounded_down(drive) {
    return ExactTime { numerator: band.start, denominator: 1 }
  }

  ExactTime {
    numerator: time * drive.denominator - drive.numerator,
    denominator: drive.denominator,
  }
}
