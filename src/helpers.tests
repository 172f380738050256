import ./fitting
import ./plans { Plan }
import ./road { Both, Road, Stretch, Tenths }
import ./road_file
import ./solver

// Returns the road that's solved for a file with a single cycle.
pub fn road_of(text: Str) -> Road {
  scheme = road_file.parse(text)
  fitting.fit(scheme, scheme.cycles.longest())
}

// Solves a road that's known to have a two-way band.
pub fn plan_for(road: Road) -> Plan { solver.solve(road) else panic("expected a two-way band") }

// This doesn't call numbers.fixed, so that the tests and the slow model can catch a slip in it.
pub fn written(tenths: Int) -> Text { "{tenths / 10}.{tenths % 10}" }

pub fn both(value: Tenths) -> Both<Tenths> { Both { outbound: value, inbound: value } }

// 100 m takes 10 s outbound, at 36 km/h, and 20 s inbound.
pub const hill = Stretch {
  length: 1000,
  speed: Both { outbound: 360, inbound: 180 },
  unit: :kilometers_per_hour,
}
