// Works out when a car at the stated speeds reaches each signal.
//
// Driving times are added as exact fractions, so that rounding can't build up along the road.
import big { Nat }
import ./road { Both, Direction, Fraction, Road, Site, Span, Tenths, longest_drive, max_sites }

// Each site comes with at most a link and a lane.
pub const longest_journey = 2 * max_sites * longest_drive

pub type JourneyTime = Int where 0 <= it <= longest_journey

// The time from the first signal that a car meets to a later one, in tenths of a second, rounded
// down and rounded up.
pub data Arrival { earliest: JourneyTime, latest: JourneyTime } where 0 <= latest - earliest <= 1

pub fn Arrival.uncertainty(self) -> Int { @latest - @earliest }

// A time in tenths of a second, with no limit on its precision.
pub spec data ExactTime { numerator: Int, denominator: Int }

pub spec fn sum(a: ExactTime, b: ExactTime) -> ExactTime {
  ExactTime {
    numerator: a.numerator * b.denominator + b.numerator * a.denominator,
    denominator: a.denominator * b.denominator,
  }
}

spec fn exactly(time: Fraction) -> ExactTime {
  ExactTime { numerator: time.numerator, denominator: time.denominator }
}

spec fn plus(time: ExactTime, more: Fraction) -> ExactTime {
  claim if time.numerator >= 0
      and time.denominator > 0
      and more.numerator <= longest_drive * more.denominator {
    rounded_down(result) <= rounded_down(time) + longest_drive
  } by {
    rounding_a_sum(time, exactly(more))
  }

  sum(time, exactly(more))
}

spec fn through(time: ExactTime, site: Site, direction: Direction) -> ExactTime {
  if site.lane is some(lane) { plus(time, lane.stretch.driving_time(direction)) } else { time }
}

// The time to drive from the first outbound signal to the one at site `at`.
spec fn outbound_time(road: Road, at: Int) -> ExactTime {
  claim result.numerator >= 0 and result.denominator > 0
  claim if at >= 0 { rounded_down(result) <= 2 * at * longest_drive }

  if not (0 < at < road.sites.size) { return ExactTime { numerator: 0, denominator: 1 } }
  leaving = through(outbound_time(road, at - 1), road.sites[at - 1], :outbound)
  plus(leaving, road.links[at - 1].driving_time(:outbound))
}

// The time to drive from the first inbound signal, at the last site, to the one at site `at`.
spec fn inbound_time(road: Road, at: Int) -> ExactTime {
  claim result.numerator >= 0 and result.denominator > 0
  claim if at < road.sites.size {
    rounded_down(result) <= 2 * (road.sites.size - 1 - at) * longest_drive
  }

  decreases road.sites.size - at

  if not (0 <= at < road.sites.size - 1) { return ExactTime { numerator: 0, denominator: 1 } }
  leaving = through(inbound_time(road, at + 1), road.sites[at + 1], :inbound)
  plus(leaving, road.links[at].driving_time(:inbound))
}

pub spec fn exact_time(road: Road, at: Int, direction: Direction) -> ExactTime {
  match direction {
    :outbound => outbound_time(road, at)
    :inbound => inbound_time(road, at)
  }
}

pub spec fn rounded_down(time: ExactTime) -> Int {
  if time.denominator > 0 { time.numerator / time.denominator } else { 0 }
}

pub spec fn rounded_up(time: ExactTime) -> Int {
  is_whole = time.denominator > 0 and time.numerator % time.denominator == 0
  if is_whole { rounded_down(time) } else { rounded_down(time) + 1 }
}

pub proof fn rounding_a_sum(a: ExactTime, b: ExactTime) {
  require a.numerator >= 0, a.denominator > 0, b.numerator >= 0, b.denominator > 0
  claim rounded_down(a) + rounded_down(b) <= rounded_down(sum(a, b))
  claim rounded_down(sum(a, b)) <= rounded_down(a) + rounded_up(b)

  spec total = sum(a, b)
  prove (rounded_down(a) + rounded_down(b)) * total.denominator <= total.numerator
  prove total.numerator < (rounded_down(a) + 1 + rounded_up(b)) * total.denominator
}

pub spec fn is_rounding_of(arrival: Arrival, time: ExactTime) -> Bool {
  arrival.earliest == rounded_down(time) and arrival.latest == rounded_up(time)
}

// The denominator is the product of the speeds so far, which soon outgrows an Int.
type Stopwatch { numerator: Nat, denominator: Nat }

spec fn reading(watch: Stopwatch) -> ExactTime {
  ExactTime { numerator: watch.numerator.value(), denominator: watch.denominator.value() }
}

fn Stopwatch.new() -> Stopwatch {
  Stopwatch { numerator: Nat.zero(), denominator: Nat.from_u64(1) }
}

fn Stopwatch.add(edit self, time: Fraction) {
  claim reading(self) == plus(reading(old self), time)

  numerator = Nat.from_u64(u64(time.numerator))
  denominator = Nat.from_u64(u64(time.denominator))
  @numerator = @numerator.mul(denominator).add(numerator.mul(@denominator))
  @denominator = @denominator.mul(denominator)
}

fn Stopwatch.drive_through(edit self, site: Site, direction: Direction) {
  if site.lane is some(lane) { @add(lane.stretch.driving_time(direction)) }
}

fn Stopwatch.arrival(self) -> Arrival {
  proved require reading(self).denominator > 0, rounded_down(reading(self)) < longest_journey
  claim is_rounding_of(result, reading(self))

  division = @numerator.div_rem(@denominator) else panic("no speed is zero")
  earliest = Int(division.quotient.to_u64() else panic("no journey is that long"))
  Arrival { earliest, latest: if division.remainder.is_zero() { earliest } else { earliest + 1 } }
}

// Returns the reading, rounded up to a tenth, as a clock that wraps around would show it.
fn Stopwatch.clock_time(self, cycle: Tenths) -> Span {
  proved require reading(self).denominator > 0

  tenths = @numerator.div_rem(@denominator) else panic("no speed is zero")
  laps = tenths.quotient.div_rem(Nat.from_u64(u64(cycle))) else panic("no cycle is zero")
  earliest = Int(laps.remainder.to_u64() else panic("it's less than the cycle"))
  if tenths.remainder.is_zero() { earliest } else { (earliest + 1) % cycle }
}

// Returns the clock's time at the start of a journey, which is 0, and after each of its legs. A leg
// that's none takes no time. The sums are exact, and each is then rounded up.
pub fn clock_times(legs: [Fraction?], cycle: Tenths) -> List<Span> {
  claim result.size == legs.size + 1

  var watch = Stopwatch()
  var found: List<Span> = [0]
  for leg in legs {
    if leg is some(time) { watch.add(time) }
    found.push(watch.clock_time(cycle))
  }

  found
}

fn outbound_arrivals(road: Road) -> List<Arrival> {
  claim result.size == road.sites.size
  claim every at, arrival in result { is_rounding_of(arrival, outbound_time(road, at)) }

  var watch = Stopwatch()
  var found: List<Arrival> = [watch.arrival()]
  for at, link in road.links {
    invariant found.size == at + 1 and reading(watch) == outbound_time(road, at)

    watch.drive_through(road.sites[at], :outbound)
    watch.add(link.driving_time(:outbound))
    found.push(watch.arrival())
  }

  found
}

fn inbound_arrivals(road: Road) -> List<Arrival> {
  claim result.size == road.sites.size
  claim every at, arrival in result { is_rounding_of(arrival, inbound_time(road, at)) }

  var watch = Stopwatch()
  var found = List.filled(road.sites.size, watch.arrival())
  for at, link in reverse road.links {
    invariant found.size == road.sites.size and reading(watch) == inbound_time(road, at)

    watch.drive_through(road.sites[at + 1], :inbound)
    watch.add(link.driving_time(:inbound))
    found[at] = watch.arrival()
  }

  found
}

pub spec fn are_arrivals(road: Road, found: [Both<Arrival>]) -> Bool {
  found.size == road.sites.size and every at, arrival in found {
    is_rounding_of(arrival.outbound, exact_time(road, at, :outbound))
      and is_rounding_of(arrival.inbound, exact_time(road, at, :inbound))
  }
}

// Returns the arrivals at each site's two signals.
pub fn arrivals(road: Road) -> List<Both<Arrival>> {
  claim are_arrivals(road, result)

  outbound = outbound_arrivals(road)
  inbound = inbound_arrivals(road)
  List.filled_by(road.sites.size, at => Both { outbound: outbound[at], inbound: inbound[at] })
}
