// A timing plan for a road. All times are in tenths of a second, on a clock that all the signals
// share and that wraps around at the cycle.
import ./road { Both }

// The cars that pass their first signal at `start` or later, and before `start + width`.
pub data Band { start: Int, width: Int }

// `offsets[i]` says when each of the two signals at site i turns green.
pub data Plan { offsets: List<Both<Int>>, bands: Both<Band> }
