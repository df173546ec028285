// Where every run begins. This chooses between two simulators, which give the same results.
import ./counting/outcome { Results }
import ./fast/rounds as fast
import ./network/attempt { Attempt }
import ./network/scenario { Scenario }
import ./plain/simulation as plain

// These are lengths of cable, as multiples of `Scenario.closest_starts`. The fast simulator is
// always used on a short one. It takes the frames in a run's last span one at a time, so it's never
// tried beyond the longest.
const short_cable = 32
const longest_cable = 1 << 16

// Between those, it may look at this many more spreading signals than usual before it gives up.
// That lets it through a busy start, and wastes little time on a cable that stays full. A round
// tries each signal against every contender, so a larger crowd gets a smaller share.
const total_patience = 40_000

pub fn measure(scenario: Scenario, seed: Int) -> Results {
  try_fast(scenario, seed) else plain.measure(scenario, seed)
}

// Does the same, and passes every attempt to `watch`, in the order that they end.
pub fn measure_with_trace<E>(scenario: Scenario, seed: Int, watch: fn(Attempt) fails E) -> Results {
  plain.measure_each_attempt(scenario, seed, watch)
}

// Returns none if the scenario doesn't suit the fast simulator. On a long cable, that depends on
// the traffic, so it's found out by trying.
fn try_fast(scenario: Scenario, seed: Int) -> Results? {
  (count, span, spacing) = (scenario.stations.size, scenario.span(), scenario.closest_starts())
  if count > fast.max_stations or span / longest_cable > spacing { return none }

  patience = if span / short_cable <= spacing { Int.max_value() } else { total_patience / count }
  fast.measure(scenario, seed, patience)
}
