// Finds the bands that are too narrow for a driver to keep to.
import ./plans { Plan }
import ./road { Direction }

const usable_width = 20  // tenths of a second

// Returns the width of this direction's band, if it's too narrow.
pub fn unusable_width(plan: Plan, direction: Direction) -> Int? {
  claim (result is not none) == is_too_narrow(plan, direction)
  claim if result is some(width) { width == plan.bands.get(direction).width }

  width = plan.bands.get(direction).width
  if width < usable_width { width } else { none }
}

// A band has to be at least 2 s wide.
pub spec fn is_too_narrow(plan: Plan, direction: Direction) -> Bool {
  plan.bands.get(direction).width < 20
}
