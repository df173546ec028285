// The frames that a station is offered.
//
// A queue isn't stored. Each flow knows only when it offers its next few frames, so a backlog of
// any length takes no memory.
import random
import ./signals { Length, Span, StationId }
import ./timers { Timer, Timers }

pub type Count = Int where it >= 1

pub type Pace =
  | at_once
  | periodic(period: Length)
  | poisson(mean_period: Length)
  | nonstop  // Each frame is offered when the one before has been sent or abandoned.

// A series of like frames, which begins at `from` and has at most `count`.
pub data Flow {
  sender: StationId,
  receiver: StationId,
  bits: Count,
  length: Length,  // how long a frame takes to send
  from: Span = 0,
  pace: Pace = :at_once,
  count: Count = 1,
}

// `flow` is an index into the scenario's flows.
pub data Frame { flow: Size, offered_at: Span }

// How many offers a flow works out at a time.
const batch_size = 32

// A flow's progress through a run.
type Source {
  index: Size,
  flow: Flow,
  rng: random.Rng,
  next: Int = timers.off,  // when it offers the first frame that hasn't left, if it does
  later: List<Span> = [],  // the offers after that which have been planned, with the soonest last
  planned: Int = 0,        // how many it has planned, including those that have left
  limit: Int,              // its count, or fewer once it's known that the run will end first
}

// One station's frames, for a run that ends at `duration`. `oldest` is the soonest of the sources'
// `next`. With two sources, the other's is `rival_due`, and with more, `offers` has them all.
pub type Queue {
  sources: List<Source>,
  pub readonly oldest: Timer,
  pub readonly length: Length,  // how long the first frame takes to send
  flow: Size,
  rival_due: Int,
  offers: Timers?,
  is_nonstop: Bool,
  duration: Span,
}

// Returns each station's queue.
pub fn queues(flows: [Flow], station_count: Size, duration: Span, seed: Int) -> List<Queue> {
  var by_station = List.filled(station_count, List<Source>())
  for index, flow in flows {
    // Backoffs use the even streams, so they don't disturb the offers.
    var source = Source { index, flow, rng: random.stream(seed, 2 * index + 1), limit: flow.count }
    if flow.pace is :poisson(mean) {
      source.plan_at_random(flow.from, mean, duration)
    } else {
      source.plan_one(flow.from, duration)
    }

    by_station[flow.sender].push(source)
  }

  var all = List<Queue>()
  for sources in take by_station { all.push(Queue.new(sources, duration)) }
  all
}

fn Queue.new(take sources: List<Source>, duration: Span) -> Queue {
  var offers = Timers.new(sources.size)
  for id, source in sources { offers.set(id, source.next) }
  oldest = offers.first()
  rival_due = sources.get(oldest.id ^ 1)?.next else timers.off
  Queue {
    length: sources.get(oldest.id)?.flow.length else 1,
    flow: sources.get(oldest.id)?.index else 0,
    is_nonstop: sources.size == 1 and sources[0].flow.pace is :nonstop,
    offers: if sources.size > 2 { offers } else { none },
    sources,
    oldest,
    rival_due,
    duration,
  }
}

// Returns the oldest frame, which may not have been offered yet, or none if no more will be. A tie
// goes to the earlier flow.
pub fn Queue.first(self) -> Frame? {
  if @oldest.due == timers.off { return none }
  Frame { flow: @flow, offered_at: @oldest.due }
}

// Removes the first frame, which left the station at `now`.
pub inline fn Queue.remove_first(edit self, now: Span) {
  id = @oldest.id
  edit source = @sources[id]
  source.advance(now, @duration)
  if edit @offers is some(offers) {
    offers.set(id, source.next)
    @oldest = offers.first()
  } else {
    // Which is older is anyone's guess, so this has no branch. Source 0 wins a tie.
    is_overtaken = Int(@rival_due - id < source.next)
    @oldest = Timer { due: min(source.next, @rival_due), id: id ^ is_overtaken }
    @rival_due = max(source.next, @rival_due)
  }

  @length = @sources[@oldest.id].flow.length
  @flow = @sources[@oldest.id].index
}

// Returns how many frames the station could send back to back, if it has only a `nonstop` flow, and
// otherwise 0.
pub inline fn Queue.nonstop_frames(self) -> Int {
  if not @is_nonstop { return 0 }
  @sources[0].limit - @sources[0].planned + 1
}

// Removes some frames of a `nonstop` flow that aren't its last. The final one left at `now`, which
// is before the run ends.
pub inline fn Queue.skip(edit self, frames: Size, now: Span) {
  require frames < @nonstop_frames(), now < @duration

  @sources[0].planned += frames
  @sources[0].next = now
  @oldest.due = now
}

// Returns how many frames haven't left, if the run ends with the queue as it is.
pub fn Queue.backlog(self) -> i128 {
  var total: i128 = 0
  for source in @sources { total += source.backlog(@duration) }
  total
}

// Returns how many frames have been removed.
pub fn Queue.departures(self) -> Int { @sources.sum(source => source.departures()) }

fn Source.departures(self) -> Int { @planned - @later.size - Int(@next != timers.off) }

inline fn Source.advance(edit self, now: Span, duration: Span) {
  if @later.pop() is some(time) {
    @next = time
    return
  }

  last = Span.of(@next) else panic("a flow that has ended has no frame to remove")
  match @flow.pace {
    :at_once => @plan_one(last, duration)
    :periodic(period) => @plan_one(last + period, duration)
    :poisson(mean) => @plan_at_random(last, mean, duration)
    :nonstop => @plan_one(now, duration)
  }
}

// A frame that's due when the run ends, or after that, is never offered.
inline fn Source.plan_one(edit self, time: Int, duration: Span) {
  if time < duration and @planned < @limit {
    @next = time
    @planned += 1
  } else {
    @next = timers.off
  }
}

// Plans the offers that follow `last`, with exponentially distributed waits.
simd fn Source.plan_at_random(edit self, last: Span, mean: Length, duration: Span) {
  var waits = [0.0; batch_size]
  for edit wait in waits { wait = @rng.float() }
  for edit wait in waits { wait = (-F64(mean) * (1.0 - wait).ln()).round() }

  var time = last
  for wait in waits[..min(batch_size, @limit - @planned)] {
    // A wait that's too long for an Int is past the end of any run.
    step = wait.to_int() else Int.max_value()
    if step >= duration - time { break }
    time += step
    @later.push(time)
  }

  // Once an offer is too late, so are all the rest.
  @planned += @later.size
  if @later.size < batch_size { @limit = @planned }
  @later.reverse()
  @next = @later.pop() else timers.off
}

fn Source.backlog(self, duration: Span) -> Int {
  if @next == timers.off { return 0 }
  left = @limit - @departures()
  match @flow.pace {
    :at_once => left
    :periodic(period) => min(left, (duration - @next).ceil_div(period))
    :nonstop => 1
    :poisson(_) => {
      var rest = copy self
      while rest.next != timers.off { rest.advance(duration, duration) }
      rest.planned - @departures()
    }
  }
}
