// A road with one cycle and every green known: sites with signals, and the stretches between them.
//
// Every number is a count of tenths: of a second, of a meter, or of a unit of speed.

// The upper limit, a million whole units, is only there to keep products within 64 bits.
pub type Tenths = Int where 1 <= it <= 10_000_000

// A part of a cycle, which may be empty.
pub type Span = Int where 0 <= it <= 10_000_000

// Likewise, this keeps the time to drive a whole road within 64 bits.
pub const max_sites = 1_000_000_000

// Outbound traffic meets the sites in the order that they're listed.
pub type Direction = outbound | inbound

pub table Direction.opposite(self) -> Direction {
  :outbound => :inbound
  :inbound  => :outbound
}

pub data Both<T> { outbound: T, inbound: T }

pub fn Both.get(self, direction: Direction) -> read T {
  claim identical(result, if direction is :outbound { @outbound } else { @inbound })

  match direction {
    :outbound => @outbound
    :inbound => @inbound
  }
}

pub table SpeedUnit   | symbol: Str | millimeters_per_hour: Int {
  kilometers_per_hour | "km/h"      | 1_000_000
  miles_per_hour      | "mph"       | 1_609_344
}

pub data Stretch { length: Tenths, speed: Both<Tenths>, unit: SpeedUnit }

// An exact time, in tenths of a second.
pub data Fraction { numerator: Int, denominator: Int } where numerator > 0 and denominator > 0

// Compares the stretch's length with how far a car gets in `tenths / parts` tenths of a second.
// It's negative while the car is still on the stretch, and zero just as it reaches the end.
//
// The units are defined afresh here, so that a slip in the code's constants can't go unnoticed.
pub spec fn overshoot(stretch: Stretch, direction: Direction, tenths: Int, parts: Int) -> Int {
  millimeters_per_unit = match stretch.unit {
    :kilometers_per_hour => 1000 * 1000
    :miles_per_hour => 5280 * 12 * 254 / 10  // 5,280 feet of 12 inches of 25.4 mm
  }

  stretch.speed.get(direction) * millimeters_per_unit * tenths
    - stretch.length * 1000 * (60 * 60 * 10) * parts
}

// Says whether a car at the stated speed drives the whole stretch within this many tenths.
pub spec fn clears(stretch: Stretch, direction: Direction, tenths: Int) -> Bool {
  overshoot(stretch, direction, tenths, 1) >= 0
}

// The longest stretch takes 10,000 hours at the lowest speed.
pub const longest_drive = 360_000_000

const tenths_per_hour = 36_000
const millimeters_per_meter = 1000

pub fn Stretch.driving_time(self, direction: Direction) -> Fraction {
  claim overshoot(self, direction, result.numerator, result.denominator) == 0
  claim result.numerator <= longest_drive * result.denominator

  Fraction {
    numerator: @length * millimeters_per_meter * tenths_per_hour,
    denominator: @speed.get(direction) * @unit.millimeters_per_hour,
  }
}

// Returns the driving time, rounded up to a tenth of a second.
pub fn Stretch.time_to_clear(self, direction: Direction) -> Int {
  claim clears(self, direction, result) and not clears(self, direction, result - 1)
  claim 1 <= result <= longest_drive

  time = @driving_time(direction)
  time.numerator.ceil_div(time.denominator)
}

// A single-lane section. Each all-red is the least that may follow that direction's green.
pub data Lane { stretch: Stretch, all_red: Both<Tenths> }

// A place with one signal for each direction. With a lane, they stand at its two ends and take
// turns. Without one, they stand side by side and turn green together.
pub data Site { name: Text, green: Both<Tenths>, lane: Lane? = none }

pub spec fn is_workable(site: Site, cycle: Int) -> Bool {
  lane = site.lane else return site.green.outbound < cycle and site.green.inbound < cycle
  clears(lane.stretch, :outbound, lane.all_red.outbound)
    and clears(lane.stretch, :inbound, lane.all_red.inbound)
    and site.green.outbound + site.green.inbound + lane.all_red.outbound + lane.all_red.inbound
      <= cycle
}

// `links[i]` is the two-way stretch between `sites[i]` and `sites[i + 1]`, so lanes can't overlap.
pub type Road {
  pub readonly cycle: Tenths,
  pub readonly sites: List<Site>,
  pub readonly links: List<Stretch>,
}
  claim @sites.size == @links.size + 1 and @sites.size <= max_sites
  claim every site in @sites { is_workable(site, @cycle) }

pub fn Road.new(cycle: Tenths, take sites: List<Site>, take links: List<Stretch>) -> Road {
  proved require sites.size == links.size + 1 and sites.size <= max_sites
  proved require every site in sites { is_workable(site, cycle) }
  claim result.cycle == cycle and result.sites == old sites and result.links == old links

  Road { cycle, sites, links }
}

// Returns the site whose signal this direction's traffic meets first.
pub fn Road.first_site(self, direction: Direction) -> read Site {
  claim result == @sites[if direction is :outbound { 0 } else { @sites.size - 1 }]

  match direction {
    :outbound => @sites[0]
    :inbound => @sites[@sites.size - 1]
  }
}

// The link on which cars leave a site, and the site that it takes them to.
pub data RoadBeyond { length: Tenths, next_site: Size }

// Returns none at the last site that this direction's traffic meets.
pub fn road_beyond(links: [Stretch], at: Size, direction: Direction) -> RoadBeyond? {
  proved require at <= links.size

  match direction {
    :outbound if at < links.size => RoadBeyond { length: links[at].length, next_site: at + 1 }
    :inbound if at > 0 => RoadBeyond { length: links[at - 1].length, next_site: at - 1 }
    else => none
  }
}

pub spec fn name_of(road: Road, at: Int) -> [u8] {
  if 0 <= at < road.sites.size { road.sites[at].name } else { [] }
}

// A signal stands beyond the links and lanes before its site. An inbound one is beyond its own
// site's lane too.
pub spec fn position(road: Road, at: Int, direction: Direction) -> Int {
  if not (0 <= at < road.sites.size) { return 0 }
  lanes = if direction is :inbound { at + 1 } else { at }
  road.links[..at].sum(link => link.length) + road.sites[..lanes].sum(site => lane_length(site))
}

spec fn lane_length(site: Site) -> Int {
  if site.lane is some(lane) { lane.stretch.length } else { 0 }
}

// Returns each signal's distance from the first outbound one.
pub fn Road.positions(self) -> List<Both<Int>> {
  claim result.size == @sites.size
  claim every at, both in result {
    both.outbound == position(self, at, :outbound) and both.inbound == position(self, at, :inbound)
  }

  var found = List<Both<Int>>(), distance = 0
  for at, site in @sites {
    invariant found.size == at and distance == position(self, at - 1, :inbound)

    if at > 0 { distance += @links[at - 1].length }
    near_end = distance
    if site.lane is some(lane) { distance += lane.stretch.length }
    found.push(Both { outbound: near_end, inbound: distance })
  }

  found
}
