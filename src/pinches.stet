// Finds the signals that stop a band from being wider.
import ./plans { Plan }
import ./road { Direction, Road }
import ./travel

// The sites, by position, whose signal leaves a band less than a tenth of a second to spare.
pub data Pinches {
  front: List<Size> = [],  // turns green just as the first car arrives
  back: List<Size> = [],   // stops being green just as the last car passes
}

pub fn find(road: Road, plan: Plan, direction: Direction) -> Pinches {
  band = plan.bands.get(direction)
  var found = Pinches {}
  for at, arrivals in travel.arrivals(road) {
    arrival = arrivals.get(direction)
    offset = plan.offsets[at].get(direction)
    before = (band.start + arrival.earliest - offset).floor_mod(road.cycle)
    after = road.sites[at].green.get(direction) - before - band.width - arrival.uncertainty()
    if before == 0 { found.front.push(at) }
    if after == 0 { found.back.push(at) }
  }

  found
}
