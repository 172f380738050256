// The cycles that the planner wants tried, in tenths of a second.
import ./road { Tenths }

pub const max_cycles = 1000

// The cycles `from`, `from + step` and so on, never passing `to`.
pub data Steps { from: Tenths, to: Tenths, step: Tenths }
  where from <= to and (to - from) / step < max_cycles

pub type BadRange = backward | too_many_cycles

pub fn Steps.new(from: Tenths, to: Tenths, step: Tenths) -> Steps {
  if from > to { fail BadRange.backward }
  if (to - from) / step >= max_cycles { fail BadRange.too_many_cycles }
  Steps { from, to, step }
}

// A range may hold just one cycle, and still gets a list.
pub type Cycles = single(Tenths) | range(Steps)

// Returns the longest cycle that's tried, which may be short of a range's end.
pub fn Cycles.longest(self) -> Tenths {
  match self {
    :single(cycle) => cycle
    :range(Steps { from, to, step }) => to - (to - from) % step
  }
}

// Returns the cycles, shortest first.
pub fn Cycles.list(self) -> List<Tenths> {
  match self {
    :single(cycle) => [cycle]
    :range(Steps { from, to, step }) =>
      List.filled_by((to - from) / step + 1, at => Tenths(from + at * step))
  }
}
