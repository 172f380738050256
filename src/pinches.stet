// Finds the signals that stop a band from being wider.
import ./clock { wrap_part, wrapped }
import ./plans { Band, Plan, has_band, is_as_wide, is_green_wave, is_on_the_clock, shows_green }
import ./road { Both, Direction, Road }
import ./travel { ExactTime, exact_time, rounded_down, rounded_up }

// The sites, by position, whose signal leaves a band less than a tenth of a second to spare.
pub data Pinches {
  front: List<Size> = [],  // turns green just as the first car arrives
  back: List<Size> = [],   // stops being green just as the last car passes
}

// A signal pinches the front if it's red in the tenth before the one in which the first car comes.
pub spec fn pinches_front(road: Road, plan: Plan, direction: Direction, at: Int) -> Bool {
  first_car = plan.bands.get(direction).start + rounded_down(exact_time(road, at, direction))
  not shows_green(road, plan, at, direction, first_car - 1)
}

// It pinches the back if it's red in the first tenth that comes after all of the band's cars.
pub spec fn pinches_back(road: Road, plan: Plan, direction: Direction, at: Int) -> Bool {
  band = plan.bands.get(direction)
  end = band.start + band.width + rounded_up(exact_time(road, at, direction))
  not shows_green(road, plan, at, direction, end)
}

pub fn find(road: Road, plan: Plan, direction: Direction) -> Pinches {
  proved require is_on_the_clock(road, plan), has_band(road, plan, direction)
  claim result.front
    == range_list(0, road.sites.size).filter(at => pinches_front(road, plan, direction, at))
  claim result.back
    == range_list(0, road.sites.size).filter(at => pinches_back(road, plan, direction, at))

  band = plan.bands.get(direction)
  var found = Pinches {}
  for at, arrivals in travel.arrivals(road) {
    invariant found.front
      == range_list(0, at).filter(done => pinches_front(road, plan, direction, done))
    invariant found.back
      == range_list(0, at).filter(done => pinches_back(road, plan, direction, done))

    arrival = arrivals.get(direction)
    offset = plan.offsets[at].get(direction)
    before = (band.start + arrival.earliest - offset).floor_mod(road.cycle)
    after = road.sites[at].green.get(direction) - before - band.width - arrival.uncertainty()
    proof edges_of_a_band(
      band,
      exact_time(road, at, direction),
      offset,
      road.sites[at].green.get(direction),
      road.cycle,
    )
    prove (before == 0) == pinches_front(road, plan, direction, at)
    prove (after == 0) == pinches_back(road, plan, direction, at)
    if before == 0 { found.front.push(at) }
    if after == 0 { found.back.push(at) }
  }

  found
}

// The planner is never left without a signal to work on: each edge of a widest band has a pinch.
pub proof fn a_widest_band_is_pinched(road: Road, plan: Plan, direction: Direction) {
  require is_on_the_clock(road, plan), is_green_wave(road, plan)
  require every other: Plan {
    if is_green_wave(road, other) { is_as_wide(plan, other) }
  }

  claim any at in 0..road.sites.size { pinches_front(road, plan, direction, at) }
  claim any at in 0..road.sites.size { pinches_back(road, plan, direction, at) }

  spec band = plan.bands.get(direction)
  spec earlier = Band { start: band.start - 1, width: band.width + 1 }
  spec later = Band { start: band.start, width: band.width + 1 }
  prove not is_green_wave(road, with_band(plan, direction, earlier))
  prove not is_green_wave(road, with_band(plan, direction, later))
}

spec fn with_band(plan: Plan, direction: Direction, band: Band) -> Plan {
  match direction {
    :outbound => Plan { ..plan, bands: Both { ..plan.bands, outbound: band } }
    :inbound => Plan { ..plan, bands: Both { ..plan.bands, inbound: band } }
  }
}

proof fn edges_of_a_band(band: Band, drive: ExactTime, offset: Int, green: Int, cycle: Int) {
  spec first = band.start + rounded_down(drive)
  spec end = band.start + band.width + rounded_up(drive)
  spec lead = wrapped(first - offset, cycle)

  require band.width > 0, 0 < green < cycle, plans.lets_through(band, drive, offset, green, cycle)

  claim plans.is_green(first - 1, offset, green, cycle) == (lead > 0)
  claim plans.is_green(end, offset, green, cycle) == (lead + end - first != green)

  plans.within_one_green(band, drive, offset, green, cycle)
}
