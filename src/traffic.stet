// The frames that a station is offered.
//
// A queue isn't stored. Each flow knows only when it offers its next frame, so a backlog of any
// length takes no memory.
import random
import ./signals { Length, Span, StationId }
import ./timers { Timers }

pub type Count = Int where it >= 1

pub type Pace =
  | at_once
  | periodic(period: Length)
  | poisson(mean_period: Length)
  | nonstop  // Each frame is offered when the one before has been sent or abandoned.

// A series of like frames, which begins at `from` and has at most `count`.
pub data Flow {
  sender: StationId,
  receiver: StationId,
  bits: Count,
  length: Length,  // how long a frame takes to send
  from: Span = 0,
  pace: Pace = :at_once,
  count: Count = 1,
}

// `flow` is an index into the scenario's flows.
pub data Frame { flow: Size, offered_at: Span }

// A flow's progress through a run. `next` is when it offers the first frame that hasn't left.
type Source { index: Size, flow: Flow, next: Span?, left: Int, rng: random.Rng }

// One station's frames, for a run that ends at `duration`. `offers` has each source's `next`.
pub type Queue { sources: List<Source>, offers: Timers, duration: Span }

// Returns each station's queue.
pub fn queues(flows: [Flow], station_count: Size, duration: Span, seed: Int) -> List<Queue> {
  var by_station = List.filled(station_count, List<Source>())
  for index, flow in flows {
    // Backoffs use the even streams, so they don't disturb the offers.
    var rng = random.stream(seed, 2 * index + 1)
    wait = if flow.pace is :poisson(mean) { random_wait(edit rng, mean) } else { 0 }
    next = offer_time(flow.from, wait, duration)
    by_station[flow.sender].push(Source { index, flow, next, left: flow.count, rng })
  }

  by_station.map(sources => {
    var offers = Timers.new(sources.size)
    for id, source in sources { offers.set(id, source.next else timers.off) }
    Queue { sources, offers, duration }
  })
}

// Returns the oldest frame, which may not have been offered yet, or none if no more will be. A tie
// goes to the earlier flow.
pub fn Queue.first(self) -> Frame? {
  offer = @offers.first()
  if offer.due == timers.off { return none }
  Frame { flow: @sources[offer.id].index, offered_at: offer.due }
}

// Removes the first frame, which left the station at `now`.
pub fn Queue.remove_first(edit self, now: Span) {
  id = @offers.first().id
  @sources[id].advance(now, @duration)
  @offers.set(id, @sources[id].next else timers.off)
}

// Returns how many frames haven't left, if the run ends with the queue as it is.
pub fn Queue.backlog(self) -> i128 {
  var total: i128 = 0
  for source in @sources { total += source.backlog(@duration) }
  total
}

// Returns how many frames have been removed.
pub fn Queue.departures(self) -> Int { @sources.sum(source => source.flow.count - source.left) }

fn Source.advance(edit self, now: Span, duration: Span) {
  last = @next else panic("a flow that has ended has no frame to remove")
  @left -= 1
  @next = if @left == 0 {
    none
  } else {
    match @flow.pace {
      :at_once => last
      :periodic(period) => offer_time(last, period, duration)
      :poisson(mean) => offer_time(last, random_wait(edit @rng, mean), duration)
      :nonstop => offer_time(now, 0, duration)
    }
  }
}

fn Source.backlog(self, duration: Span) -> Int {
  next = @next else return 0
  match @flow.pace {
    :at_once => @left
    :periodic(period) => min(@left, (duration - next).ceil_div(period))
    :nonstop => 1
    :poisson(_) => {
      var rest = copy self
      while rest.next is not none { rest.advance(duration, duration) }
      @left - rest.left
    }
  }
}

// A frame that's due when the run ends, or after that, is never offered.
fn offer_time(from: Span, wait: Int, duration: Span) -> Span? {
  require wait >= 0

  if wait < duration - from { from + wait } else { none }
}

// An exponentially distributed wait. One that's too long for an Int is past the end of any run.
fn random_wait(edit rng: random.Rng, mean: Length) -> Int {
  (-F64(mean) * (1.0 - rng.float()).ln()).round().to_int() else Int.max_value()
}
