// A slow model, written from SPEC.md, that tries every offset on a tiny road and drives cars along
// it. It calls none of the program's code. It counts in sixths of a tenth of a second, in which
// all of its speeds give whole driving times.
import ./helpers { written }

pub table Pace | speed: Str | sixths_per_meter: Int {
  slow         | "18"       | 12
  even         | "36"       | 6
  quick        | "72"       | 3
  fast         | "108"      | 2
}

type Meters = Int where 1 <= it <= 30
type Small = Int where 0 <= it <= 7

// Each pair is outbound and then inbound.
pub data Works { paces: [Pace; 2], extra_all_red: [Bool; 2] }  // always 1 m long
pub data Stop { meters_before: Meters, paces: [Pace; 2], longer: [Small; 2], works: Works? }
pub data TinyRoad { first: Stop, rest: List<Stop>, spare: Small } where rest.size <= 3

pub fn TinyRoad.stops(self) -> List<Stop> { [@first] + @rest }

pub fn Stop.green(self, side: Int) -> Int { 1 + @longer[side] }

fn Works.all_red(self, side: Int) -> Int {
  (@paces[side].sixths_per_meter + 5) / 6 + if @extra_all_red[side] { 1 } else { 0 }
}

fn Stop.shortest_cycle(self) -> Int {
  works = @works else return max(@green(0), @green(1)) + 1
  @green(0) + works.all_red(0) + @green(1) + works.all_red(1)
}

pub fn TinyRoad.cycle(self) -> Int {
  (@stops().map(stop => stop.shortest_cycle()).max() else panic("there's a first stop")) + @spare
}

fn speeds(paces: [Pace; 2]) -> Text { "speed {paces[0].speed}/{paces[1].speed} km/h" }

// Returns the planner's file. Each stop is named by its position.
pub fn TinyRoad.file(self) -> Text {
  var text = "cycle: {written(@cycle())} s\n"
  for at, stop in @stops() {
    if at > 0 {
      text += "road: length {stop.meters_before} m, {speeds(stop.paces)}\n"
    }

    green = "green {written(stop.green(0))}/{written(stop.green(1))} s"
    if stop.works is some(works) {
      all_red = "all-red {written(works.all_red(0))}/{written(works.all_red(1))} s"
      text += "single-lane {at}: length 1 m, {speeds(works.paces)}, {green}, {all_red}\n"
    } else {
      text += "signal {at}: {green}\n"
    }
  }

  text
}

pub fn TinyRoad.sixths_to(self, target: Int, side: Int) -> Int {
  var total = 0
  for at, stop in @stops() {
    (passes_stop, passes_road_before) = if side == 0 {
      (at < target, 0 < at <= target)
    } else {
      (at > target, at > target)
    }

    if passes_road_before {
      total += stop.meters_before * stop.paces[side].sixths_per_meter
    }

    if passes_stop and stop.works is some(works) { total += works.paces[side].sixths_per_meter }
  }

  total
}

// Returns a bit for each tenth of the cycle, which is set if every car that sets off in that tenth
// finds this signal green.
pub fn TinyRoad.passing(self, at: Int, side: Int, offset: Int) -> Int {
  cycle = @cycle()
  drive = @sixths_to(at, side)
  green = @stops()[at].green(side)
  var bits = (1 << cycle) - 1
  for leaves in 0..6 * cycle {
    if (leaves + drive - 6 * offset).floor_mod(6 * cycle) >= 6 * green {
      bits &= ~(1 << (leaves / 6))
    }
  }

  bits
}

// Each direction holds the lane for its green and then its all-red, and they can't both hold it.
pub fn Stop.allows(self, offsets: [Int; 2], cycle: Int) -> Bool {
  works = @works else return offsets[0] == offsets[1]
  var is_held = List.filled(cycle, false)
  for side in 0..2 {
    for elapsed in 0..@green(side) + works.all_red(side) {
      if replace(edit is_held[(offsets[side] + elapsed) % cycle], true) { return false }
    }
  }

  true
}

fn longest_run(bits: Int, cycle: Int) -> Int {
  var longest = 0, run = 0
  for time in 0..2 * cycle {
    run = if ((bits >> (time % cycle)) & 1) == 1 { run + 1 } else { 0 }
    longest = max(longest, run)
  }

  longest
}

// Returns the widths of every two-way band that some safe offsets give.
pub fn TinyRoad.two_way_widths(self) -> List<(Int, Int)> {
  cycle = @cycle()
  var survivors = Set.of([(-1, -1)])
  for at, stop in @stops() {
    outbound = List.filled_by(cycle, offset => @passing(at, 0, offset))
    inbound = List.filled_by(cycle, offset => @passing(at, 1, offset))
    var next = Set<(Int, Int)>()

    // Shifting every offset changes nothing, so the first one can stay at 0.
    for first in 0..if at == 0 { 1 } else { cycle } {
      for second in 0..cycle {
        if not stop.allows([first, second], cycle) { continue }
        for (out, back) in survivors {
          left = (out & outbound[first], back & inbound[second])
          if left.0 != 0 and left.1 != 0 { next.add(left) }
        }
      }
    }

    survivors = next
  }

  survivors.map(((out, back)) => (longest_run(out, cycle), longest_run(back, cycle)))
}
