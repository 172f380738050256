// Arithmetic on a clock that wraps around, for claims and proofs.

pub spec fn wrapped(time: Int, cycle: Int) -> Int {
  claim if cycle > 0 { 0 <= result < cycle }

  if cycle > 0 { time.floor_mod(cycle) } else { 0 }
}

spec fn laps(time: Int, cycle: Int) -> Int {
  claim if cycle > 0 { time == result * cycle + wrapped(time, cycle) }

  if cycle > 0 { time.floor_div(cycle) } else { 0 }
}

proof fn laps_are_ignored(time: Int, count: Int, cycle: Int) {
  require cycle > 0
  claim wrapped(time + count * cycle, cycle) == wrapped(time, cycle)
}

// It makes no difference whether part of a sum has been wrapped already.
pub proof fn wrap_part(part: Int, rest: Int, cycle: Int) {
  require cycle > 0
  claim wrapped(wrapped(part, cycle) + rest, cycle) == wrapped(part + rest, cycle)
  claim wrapped(rest - wrapped(part, cycle), cycle) == wrapped(rest - part, cycle)

  laps_are_ignored(wrapped(part, cycle) + rest, laps(part, cycle), cycle)
  laps_are_ignored(rest - part, laps(part, cycle), cycle)
}

pub proof fn wrap_small(time: Int, cycle: Int) {
  require cycle > 0
  claim if 0 <= time < cycle { wrapped(time, cycle) == time }
  claim if 0 <= time { wrapped(time, cycle) <= time }
}
