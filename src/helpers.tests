import ./fitting
import ./road { Road }
import ./road_file

// Returns the road that's solved for a file with a single cycle.
pub fn road_of(text: Str) -> Road {
  scheme = road_file.parse(text)
  fitting.fit(scheme, scheme.cycles.longest())
}
