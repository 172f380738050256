// The cycles that the planner wants tried, in tenths of a second.
import ./road { Tenths }

pub const max_cycles = 1000

// The cycles `from`, `from + step` and so on, never passing `to`.
pub data Steps { from: Tenths, to: Tenths, step: Tenths }
  where from <= to and (to - from) / step < max_cycles

pub type BadRange = backward | too_many_cycles

pub fn Steps.new(from: Tenths, to: Tenths, step: Tenths) -> Steps {
  claim succeeds == (from <= to < from + 1000 * step)
  claim if succeeds {
    result.from == from and result.to == to and result.step == step
  }

  if from > to { fail BadRange.backward }
  if (to - from) / step >= max_cycles { fail BadRange.too_many_cycles }
  Steps { from, to, step }
}

// A range may hold just one cycle, and still gets a list.
pub type Cycles = single(Tenths) | range(Steps)

pub spec fn is_tried(cycles: Cycles, cycle: Int) -> Bool {
  match cycles {
    :single(only) => cycle == only
    :range(Steps { from, to, step }) => from <= cycle <= to and (cycle - from) % step == 0
  }
}

// Returns the longest cycle that's tried, which may be short of a range's end.
pub fn Cycles.longest(self) -> Tenths {
  claim is_tried(self, result)
  claim every cycle: Tenths {
    if is_tried(self, cycle) { cycle <= result }
  }

  match self {
    :single(cycle) => cycle
    :range(Steps { from, to, step }) => to - (to - from) % step
  }
}

// Returns the cycles, shortest first.
pub fn Cycles.list(self) -> List<Tenths> {
  claim every cycle in result { is_tried(self, cycle) }
  claim every cycle: Tenths {
    if is_tried(self, cycle) { result.has(cycle) }
  }

  claim every at in 0..result.size {
    every earlier in 0..at { result[earlier] < result[at] }
  }

  match self {
    :single(cycle) => [cycle]
    :range(Steps { from, to, step }) => {
      found = List.filled_by((to - from) / step + 1, at => Tenths(from + at * step))
      prove every cycle: Tenths {
        if is_tried(self, cycle) { found[(cycle - from) / step] == cycle }
      }

      found
    }
  }
}
