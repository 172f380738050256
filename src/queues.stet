// Finds where the cars that a single lane's green lets in may not all fit on the road beyond it.
//
// The planner gives no traffic volumes, so every green is taken to be full. Offsets play no part.
import ./road { Direction, Road, Span, Tenths, position, road_beyond }

const time_per_car = 20  // tenths of a second
const car_length = 60    // tenths of a meter

// A queue that waits at the site `waits_at`, and needs more road than there is.
pub data Overflow { waits_at: Size, needed: Int, room: Tenths }

// Checks the road on which this direction's cars leave site `at`.
pub fn overflow(road: Road, at: Size, direction: Direction) -> Overflow? {
  proved require at < road.sites.size
  claim (result is not none) == could_back_into(road, at, direction)
  claim if result is some(found) {
    found.waits_at == next_site(at, direction)
      and found.needed == queue_length(cars_let_in(road.sites[at].green.get(direction)))
      and found.room == room_beyond(road, at, direction)
  }

  site = road.sites[at]
  if site.lane is none { return none }

  beyond = try road_beyond(road.links, at, direction)
  needed = site.green.get(direction).ceil_div(time_per_car) * car_length
  if needed <= beyond.length { return none }
  Overflow { waits_at: beyond.next_site, needed, room: beyond.length }
}

// Returns the longest green whose cars all fit on a road of this length.
pub fn longest_green(room: Tenths) -> Span {
  claim queue_length(cars_let_in(result)) <= room < queue_length(cars_let_in(result + 1))

  room / car_length * time_per_car
}

// A green lets in a car every 2 s, rounded up to whole cars.
pub spec fn cars_let_in(green: Int) -> Int { (green + 19) / 20 }

// Each waiting car takes 6 m.
pub spec fn queue_length(cars: Int) -> Int { 60 * cars }

pub spec fn next_site(at: Int, direction: Direction) -> Int {
  if direction is :outbound { at + 1 } else { at - 1 }
}

// Says whether site `at` is a single lane whose cars go on to meet another signal.
pub spec fn is_lane_before_a_signal(road: Road, at: Int, direction: Direction) -> Bool {
  0 <= at < road.sites.size
    and road.sites[at].lane is not none
    and 0 <= next_site(at, direction) < road.sites.size
}

// The distance from where cars leave site `at` to their next signal, by the table's positions.
pub spec fn room_beyond(road: Road, at: Int, direction: Direction) -> Int {
  match direction {
    :outbound => position(road, at + 1, :outbound) - position(road, at, :inbound)
    :inbound => position(road, at, :outbound) - position(road, at - 1, :inbound)
  }
}

pub spec fn could_back_into(road: Road, at: Int, direction: Direction) -> Bool {
  is_lane_before_a_signal(road, at, direction)
    and queue_length(cars_let_in(road.sites[at].green.get(direction)))
      > room_beyond(road, at, direction)
}

// What that means for the cars. One enters as the green starts, and another every 2 s while it
// lasts. If the next signal stops them all, the tail of one is left in the lane just when the
// planner is warned.
pub proof fn a_blocked_lane_is_warned_of(road: Road, at: Size, direction: Direction) {
  require is_lane_before_a_signal(road, at, direction)
  claim could_back_into(road, at, direction)
    == any cars_ahead: Int { blocks_the_lane(road, at, direction, cars_ahead) }

  spec last_car = cars_let_in(road.sites[at].green.get(direction)) - 1
  prove could_back_into(road, at, direction) == blocks_the_lane(road, at, direction, last_car)
}

spec fn blocks_the_lane(road: Road, at: Int, direction: Direction, cars_ahead: Int) -> Bool {
  0 <= at < road.sites.size
    and 0 <= cars_ahead * 20 < road.sites[at].green.get(direction)
    and (cars_ahead + 1) * 60 > room_beyond(road, at, direction)
}
