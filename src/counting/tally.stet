// Adds up what happened to each station's frames.
import ../network/burst { Burst, CycleFrame }
import ../network/scenario { Scenario }
import ../network/signals { Span, Start, Time }
import ../network/traffic { Flow, Queue }
import ../plain/simulation { Attempt, Fate }
import ./warmup { Warmup }

// A stall is all the time that a station has frames, between one that gets through and the next. So
// abandoning or losing a frame doesn't end a stall, and an empty queue only pauses it.
type Stalls {
  since: Start = 0,  // when the current stall began, plus all the time that it's been paused
  last_departure: Time = 0,
  longest: Int = 0,
}

// Returns how long the current stall had lasted when the last frame left.
spec fn Stalls.so_far(self) -> Int { @last_departure - @since }

// Returns how long it has lasted at `now`, which adds just the time for which the next frame has
// been first in the queue.
spec fn Stalls.length_at(self, now: Int, offered_at: Int) -> Int {
  @so_far() + now - max(offered_at, @last_departure)
}

// Says whether the stall ended at the start of an attempt that got through.
spec fn Stalls.has_ended(self, before: Stalls, offered_at: Int, start: Int, end: Int) -> Bool {
  @longest == max(before.longest, before.length_at(start, offered_at))
    and @so_far() == 0
    and @last_departure == end
}

// Says whether the stall ended if the attempt got through, and otherwise went on.
spec fn Stalls.has_counted(self, before: Stalls, attempt: Attempt) -> Bool {
  (offered_at, signal) = (attempt.frame.offered_at, attempt.signal)
  match attempt.fate {
    :collided(_) | :jamming => self == before
    :abandoned | :lost(_) => @so_far() == before.length_at(signal.end, offered_at)
      and @longest == max(before.longest, @so_far())
      and @last_departure == signal.end
    :delivered | :crossed | :in_flight | :unfinished =>
      @has_ended(before, offered_at, signal.start, signal.end)
  }
}

fn Stalls.wait_with(edit self, offered_at: Start, until: Time) {
  idle = max(offered_at - @last_departure, 0)
  @since += idle
  @longest = max(@longest, until - @since)
}

fn Stalls.add(edit self, attempt: Attempt) {
  signal = attempt.signal
  match attempt.fate {
    :collided(_) | :jamming => return
    :abandoned | :lost(_) => @wait_with(attempt.frame.offered_at, until: signal.end)
    :delivered | :crossed | :in_flight | :unfinished => {
      @wait_with(attempt.frame.offered_at, until: signal.start)
      @since = signal.end
    }
  }

  @last_departure = signal.end
}

pub data Counts {
  delivered: Int = 0,
  abandoned: Int = 0,
  lost: Int = 0,
  in_flight: Int = 0,
  crossed: Int = 0,     // These are among the delivered.
  collisions: Int = 0,  // attempts in which the sender heard one
  delivered_bits: i128 = 0,
  total_delay: i128 = 0,  // from each delivered frame's offer until its tail reached the receiver
}

// Returns how many frames have left the station.
spec fn Counts.departures(self) -> Int { @delivered + @abandoned + @lost + @in_flight }

// Says whether each count has gone up just if it's the one for this fate.
spec fn Counts.has_counted(self, before: Counts, fate: Fate) -> Bool {
  @delivered == before.delivered + Int(fate is :delivered | :crossed)
    and @crossed == before.crossed + Int(fate is :crossed)
    and @lost == before.lost + Int(fate is :lost(_))
    and @abandoned == before.abandoned + Int(fate is :abandoned)
    and @in_flight == before.in_flight + Int(fate is :in_flight)
    and @collisions == before.collisions + Int(fate is :collided(_) | :jamming | :abandoned)
}

pub fn Counts.add(edit self, attempt: Attempt, scenario: Scenario) {
  claim @has_counted(old self, attempt.fate)

  // A frame is counted once, by the attempt with which it leaves its sender.
  claim @departures()
    == (old self).departures() + Int(attempt.fate is not :collided(_) | :jamming | :unfinished)

  match attempt.fate {
    :delivered | :crossed => {
      flow = scenario.flows[attempt.frame.flow]
      arrived_at = attempt.signal.end + scenario.travel_time(flow.sender, flow.receiver)
      @delivered += 1
      @crossed += Int(attempt.fate is :crossed)
      @delivered_bits += flow.bits
      @total_delay += arrived_at - attempt.frame.offered_at
    }
    :lost(_) => @lost += 1
    :collided(_) | :jamming => @collisions += 1
    :abandoned => {
      @collisions += 1
      @abandoned += 1
    }
    :in_flight => @in_flight += 1
    :unfinished => {}
  }
}

// Returns how many times a frame of the cycle has reached its receiver by `time`.
spec fn arrivals(burst: Burst, frame: CycleFrame, time: Span, scenario: Scenario) -> Int {
  if frame.flow >= scenario.flows.size { return 0 }
  flow = scenario.flows[frame.flow]
  trip = (scenario.place_or_zero(flow.sender) - scenario.place_or_zero(flow.receiver)).abs()
  burst.ended_by(frame, time - trip)
}

// Counts those of a burst's frames that have arrived by `time`, and returns how many that is.
pub fn Counts.add_arrivals(
  edit self,
  burst: Burst,
  time: Span,
  scenario: Scenario,
) -> ignorable Int {
  claim result == burst.first_cycle.sum(frame => arrivals(burst, frame, time, scenario))
  claim self == Counts {
    ..old self,
    delivered: old @delivered + result,
    delivered_bits: @delivered_bits,
    total_delay: @total_delay,
  }

  var total = 0
  for frame in burst.first_cycle {
    flow = scenario.flows[frame.flow]
    travel = scenario.travel_time(flow.sender, flow.receiver)
    arrived = burst.ended_by(frame, time - travel)
    if arrived == 0 { continue }
    total += arrived
    @delivered_bits += i128(arrived) * flow.bits

    // Each frame was offered as the one before it ended, so their waits follow one another.
    @total_delay += i128(arrived) * travel + (burst.end_of(frame, arrived) - frame.offered_at)
  }

  @delivered += total
  total
}

// The queue says what was offered, and the attempts say what became of it, so this `where` checks
// one against the other.
pub data Outcome {
  offered: i128,
  waiting: i128,
  counts: Counts,
  longest_stall: Span,
  left_out: Counts = Counts {},  // the warm-up's, which aren't in `offered` or `counts`
} where offered == waiting + counts.delivered + counts.abandoned + counts.lost

// Says whether a row of these figures has frames offered and none delivered.
pub spec fn Outcome.shows_no_delivery(self) -> Bool { @offered > 0 and @counts.delivered == 0 }

// Takes a warm-up's counts out of a whole run's outcome.
pub fn Outcome.without(self, early: Counts) -> Outcome {
  require @left_out == Counts {}
  claim result.longest_stall == @longest_stall and result.waiting == @waiting

  // Rule 8. Neither what's left nor the whole run can hide a station.
  claim result.has_nothing_delivered() == (result.shows_no_delivery() or @shows_no_delivery())
  claim if early == Counts {} { result == self }

  Outcome {
    ..self,
    offered: @offered - early.delivered - early.abandoned - early.lost,
    counts: Counts {
      delivered: @counts.delivered - early.delivered,
      abandoned: @counts.abandoned - early.abandoned,
      lost: @counts.lost - early.lost,
      in_flight: @counts.in_flight,
      crossed: @counts.crossed - early.crossed,
      collisions: @counts.collisions - early.collisions,
      delivered_bits: @counts.delivered_bits - early.delivered_bits,
      total_delay: @counts.total_delay - early.total_delay,
    },
    left_out: early,
  }
}

pub fn Outcome.is_starved(self, scenario: Scenario) -> Bool {
  @longest_stall >= scenario.starvation
}

// Says whether that was so after the warm-up, or else over the whole run (rule 8).
pub fn Outcome.has_nothing_delivered(self) -> Bool {
  left_early = @left_out.delivered + @left_out.abandoned + @left_out.lost
  (@offered > 0 and @counts.delivered == 0)
    or (@offered + left_early > 0 and @counts.delivered + @left_out.delivered == 0)
}

pub data Results {
  outcomes: List<Outcome>,  // one for each station
  first_loss: Attempt?,     // of those that aren't left out
}

// What has happened to one station so far.
pub type Tally { counts: Counts = Counts {}, stalls: Stalls = Stalls {} }

pub fn Tally.new() -> Tally { Tally {} }

pub spec fn Tally.departures(self) -> Int { @counts.departures() }

// A station's attempts have to be added in order, apart from those that are tried again.
pub fn Tally.add(edit self, attempt: Attempt, scenario: Scenario) {
  claim @counts.has_counted(old @counts, attempt.fate)
  claim @stalls.has_counted(old @stalls, attempt)
  claim @departures()
    == (old self).departures() + Int(attempt.fate is not :collided(_) | :jamming | :unfinished)

  @counts.add(attempt, scenario)
  @stalls.add(attempt)
}

// Counts some attempts that collided, and were to be tried again.
pub inline fn Tally.add_retries(edit self, count: Int) { @counts.collisions += count }

// Counts what's particular to a frame that was sent from `start` to `end`, and met no other signal.
// The rest is the same for all of its flow's frames, and is left for `add_flow`.
pub inline fn Tally.add_delivery(edit self, offered_at: Start, start: Span, end: Time) {
  claim @departures() == (old self).departures()
  claim @stalls.has_ended(old @stalls, offered_at, start, end)

  @counts.total_delay += Int(end - offered_at)
  @stalls.wait_with(offered_at, until: start)
  @stalls.since = end
  @stalls.last_departure = end
}

// Does the same for the frames that followed one that ended at `from`, until `end`. Each was
// offered as the one before it ended, and waited for `stall`.
pub inline fn Tally.add_repeats(edit self, stall: Span, from: Time, end: Time) {
  claim @departures() == (old self).departures()

  @counts.total_delay += end - from
  @stalls.longest = max(@stalls.longest, stall)
  @stalls.since = end
  @stalls.last_departure = end
}

// Counts all of a burst's frames, which meet no other signal.
pub fn Tally.add_burst(edit self, burst: Burst, scenario: Scenario) {
  claim @departures() == (old self).departures() + burst.frames()

  arrived = @counts.add_arrivals(burst, scenario.duration, scenario)
  @counts.in_flight += burst.frames() - arrived
  @stalls.wait_with(burst.first_cycle[0].offered_at, until: burst.first_cycle[0].start)
  if burst.frames() > 1 { @stalls.longest = max(@stalls.longest, burst.gap) }
  @stalls.since = burst.end
  @stalls.last_departure = burst.end
}

// Finishes counting a number of one flow's deliveries.
pub fn Tally.add_flow(edit self, flow: Flow, deliveries: Int, scenario: Scenario) {
  claim @departures() == (old self).departures() + deliveries
  claim @counts.delivered == (old @counts).delivered + deliveries

  @counts.delivered += deliveries
  @counts.delivered_bits += i128(deliveries) * flow.bits
  @counts.total_delay += i128(deliveries) * scenario.travel_time(flow.sender, flow.receiver)
}

// `queue` is the station's, as the run left it.
pub fn Tally.outcome(self, queue: Queue, duration: Span) -> Outcome {
  spec last_stall = queue.first().map(frame => @stalls.length_at(duration, frame.offered_at))
  claim result.longest_stall == max(@stalls.longest, last_stall else 0)

  var stalls = copy @stalls
  if queue.first() is some(frame) { stalls.wait_with(frame.offered_at, until: duration) }
  backlog = queue.backlog()
  Outcome {
    offered: backlog + queue.departures(),
    waiting: backlog + @counts.in_flight,
    counts: @counts,
    longest_stall: stalls.longest,
  }
}

// Runs the scenario, and jumps over the frames that a station sends unopposed.
pub fn measure_in_bursts(scenario: Scenario, seed: Int) -> Results {
  measure_run(scenario, seed, takes_bursts: true, _ => {})
}

// Runs the scenario, and also passes every attempt to `watch`.
pub fn measure<E>(scenario: Scenario, seed: Int, watch: fn(Attempt) fails E) -> Results {
  measure_run(scenario, seed, takes_bursts: false, watch)
}

fn measure_run<E>(
  scenario: Scenario,
  seed: Int,
  takes_bursts: Bool,
  watch: fn(Attempt) fails E,
) -> Results {
  var tallies = List.filled(scenario.stations.size, Tally.new())
  var early = Warmup.new(scenario)
  var first_loss: Attempt? = none
  queues = simulation.run(scenario, seed, takes_bursts, sent => match sent {
    :attempt(attempt) => {
      tallies[attempt.signal.sender].add(attempt, scenario)
      early.add(attempt, scenario)
      if attempt.fate is :lost(_)
          and first_loss is none
          and not early.has_frame(attempt, scenario) {
        first_loss = attempt
      }

      watch(attempt)
    }
    :burst(sender, burst) => {
      tallies[sender].add_burst(burst, scenario)
      early.add_burst(sender, burst, scenario)
    }
  })

  outcomes = List.filled_by(queues.size, id => {
    early.leave_out(id, tallies[id].outcome(queues[id], scenario.duration))
  })

  Results { outcomes, first_loss }
}
