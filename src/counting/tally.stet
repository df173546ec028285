// Adds up what happened to a station's frames.
import ../network/attempt { Attempt }
import ../network/burst { Burst }
import ../network/scenario { Scenario }
import ../network/signals { Span, Start, Time }
import ../network/traffic { Flow, Queue }
import ./counts { Counts }
import ./outcome { Outcome }
import ./stalls { Stalls }

// What has happened to one station so far.
pub type Tally { counts: Counts = Counts {}, stalls: Stalls = Stalls.new() }

pub fn Tally.new() -> Tally { Tally {} }

pub spec fn Tally.departures(self) -> Int { @counts.departures() }

// A station's attempts have to be added in order, apart from those that are tried again.
pub fn Tally.add(edit self, attempt: Attempt, scenario: Scenario) {
  claim @counts.has_counted(old @counts, attempt.fate)
  claim @stalls.has_counted(old @stalls, attempt)

  @counts.add(attempt, scenario)
  @stalls.add(attempt)
}

// Counts some attempts that collided, and were to be tried again.
pub inline fn Tally.add_retries(edit self, count: Int) { @counts.collisions += count }

// Counts what's particular to a frame that was sent from `start` to `end`, and met no other signal.
// The rest is the same for all of its flow's frames, and is left for `add_flow`.
pub inline fn Tally.add_delivery(edit self, offered_at: Start, start: Span, end: Time) {
  claim @departures() == (old self).departures()
  claim @stalls.has_ended(old @stalls, offered_at, start, end)

  @counts.total_delay += Int(end - offered_at)
  @stalls.end(offered_at, start, end)
}

// Does the same for a burst whose frames all arrive within the run. `add_burst` would do, but it
// looks up each flow, which measurably slows the fast simulator on a saturated cable.
pub inline fn Tally.add_deliveries(edit self, burst: Burst) {
  claim @departures() == (old self).departures()
  claim @stalls.has_counted_burst(old @stalls, burst)

  @counts.total_delay += burst.total_wait(burst.first)
  for frame in burst.rest { @counts.total_delay += burst.total_wait(frame) }

  @stalls.add_burst(burst)
}

// Finishes counting a number of one flow's deliveries.
pub fn Tally.add_flow(edit self, flow: Flow, deliveries: Int, scenario: Scenario) {
  claim @departures() == (old self).departures() + deliveries
  claim @counts.delivered == (old @counts).delivered + deliveries

  @counts.add_deliveries(flow, deliveries, waited: 0, scenario)
}

// Counts all of a burst's frames, which meet no other signal.
pub fn Tally.add_burst(edit self, burst: Burst, scenario: Scenario) {
  claim @departures() == (old self).departures() + burst.size()
  claim @stalls.has_counted_burst(old @stalls, burst)

  arrived = @counts.add_burst(burst, scenario.duration, scenario)
  @counts.in_flight += burst.frames() - arrived
  @stalls.add_burst(burst)
}

// `queue` is the station's, as the run left it.
pub fn Tally.outcome(self, queue: Queue, duration: Span) -> Outcome {
  spec last_stall = queue.first().map(frame => @stalls.length_at(duration, frame.offered_at))
  claim result.longest_stall == max(@stalls.longest, last_stall else 0)

  var stalls = copy @stalls
  if queue.first() is some(frame) { stalls.wait_with(frame.offered_at, until: duration) }
  backlog = queue.backlog()
  Outcome {
    offered: backlog + queue.departures(),
    waiting: backlog + @counts.in_flight,
    counts: @counts,
    longest_stall: stalls.longest,
  }
}
