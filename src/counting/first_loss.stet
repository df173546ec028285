// Picks the report's "First loss", which is the lost frame that its sender finished first.
import ../network/attempt { Attempt }
import ../network/scenario { Scenario }
import ../network/signals { Signal, StationId, Time }
import ./warmup { Warmup }

// Keeps `attempt` in `first` if it's a loss that comes sooner, and isn't left out with the warm-up.
// Attempts can be given in any order. A tie goes to the station that's listed first.
pub inline fn note(edit first: Attempt?, attempt: Attempt, early: Warmup, scenario: Scenario) {
  if attempt.fate is not :lost(_) or early.has_frame(attempt, scenario) { return }
  if first is some(known) and rank(known.signal) < rank(attempt.signal) { return }
  first = attempt
}

fn rank(signal: Signal) -> (Time, StationId) { (signal.end, signal.sender) }
