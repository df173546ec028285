// The frames that a station is offered.
//
// A queue isn't stored. Each flow knows only when it offers its next few frames, so a backlog of
// any length takes no memory.
import random
import ./burst { Burst, CycleFrame, Head, Room }
import ./signals { Length, Span, Start, StationId, Time, max_span, never_time }
import ./timers { Timers }

pub type Count = Int where it >= 1

pub type Pace =
  | at_once
  | periodic(period: Length)
  | poisson(mean_period: Length)
  | nonstop  // Each frame is offered when the one before has been sent or abandoned.

// A series of like frames, which begins at `from` and has at most `count`.
pub data Flow {
  sender: StationId,
  receiver: StationId,
  bits: Count,
  length: Length,  // how long a frame takes to send
  from: Span = 0,
  pace: Pace = :at_once,
  count: Count = 1,
}

// `flow` is an index into the scenario's flows.
pub data Frame { flow: Size, offered_at: Span }

// How many offers a flow works out at a time.
const batch_size = 32

// Where a burst has to be looked for, one of fewer frames than this would save no time.
const least_burst = 8

// A queue that keeps failing to find a burst looks again after this many frames for each source
// that it had to look at.
const max_pause = 255

// A flow's progress through a run.
type Source {
  index: Size,
  flow: Flow,
  rng: random.Rng,
  next: Start = never_time,  // when it offers the first frame that hasn't left, if it does
  later: List<Span> = [],    // the offers after that which have been planned, with the soonest last
  planned: Int = 0,          // how many it has planned, including those that have left
  duration: Span,            // the run's
  limit: Int,                // its count, or fewer once it's known that the run will end first
}
  claim @next != never_time or @later.is_empty()

spec fn Source.gone(self) -> Int { @planned - @later.size - Int(@next != never_time) }

// Which of a station's flows are `nonstop`.
type Mix = no_nonstop | one_nonstop_alone | nonstop_among_others

// One station's frames.
pub type Queue {
  // These are about the first frame. If there's none, it's offered at `never_time`.
  pub readonly oldest_at: Start = never_time,
  pub readonly length: Length = 1,
  pub readonly flow: Size = 0,

  // `source` has the soonest `next`. With two, `rival_at` is the other's, and with more, `offers`
  // has them all.
  sources: List<Source> = [],
  source: Size = 0,
  rival_at: Start = never_time,
  offers: Timers? = none,

  mix: Mix = :no_nonstop,

  // Looking for a burst takes time, so each failure doubles the frames until the next try.
  pause: u16 = 0,
  frames_to_pause: u32 = 0,
}

// How many frames have been removed.
pub spec fn Queue.gone(self) -> Int {
  @sources.sum(source => source.gone()) - Int(@is_ahead() and @oldest_at != never_time)
}

pub fn Queue.empty() -> Queue { Queue {} }

// Returns each station's queue.
pub fn queues(flows: [Flow], station_count: Size, duration: Span, seed: Int) -> List<Queue> {
  claim result.size == station_count

  var by_station = List.filled(station_count, List<Source>())
  for index, flow in flows {
    // Backoffs use the even streams, so they don't disturb the offers.
    var source = Source {
      index,
      flow,
      rng: random.stream(seed, 2 * index + 1),
      limit: flow.count,
      duration,
    }

    if flow.pace is :poisson(mean) {
      source.plan_at_random(flow.from, mean)
    } else {
      source.plan_one(flow.from)
    }

    by_station[flow.sender].push(source)
  }

  var all = List<Queue>()
  for sources in take by_station { all.push(Queue.new(sources)) }
  all
}

fn Queue.new(take sources: List<Source>) -> Queue {
  if sources.is_empty() { return Queue {} }
  var offers = Timers.new(sources.size)
  for id, source in sources { offers.set(id, source.next) }
  oldest = offers.first().id
  var queue = Queue {
    rival_at: sources.get(oldest ^ 1)?.next else never_time,
    offers: if sources.size > 2 { offers } else { none },
    source: oldest,
    mix: mix_of(sources),
    sources,
  }

  queue.note_first()
  if queue.is_ahead() and queue.oldest_at != never_time { queue.advance(0) }
  queue
}

fn mix_of(sources: [Source]) -> Mix {
  if sources.all(source => source.flow.pace is not :nonstop) { return :no_nonstop }
  if sources.size == 1 { :one_nonstop_alone } else { :nonstop_among_others }
}

// Says whether the first frame has already been taken from its source, so that nothing has to wait
// for the next one to be found. A `nonstop` source can't do that.
inline fn Queue.is_ahead(self) -> Bool { @mix is :no_nonstop }

inline fn Queue.note_first(edit self) {
  source = @sources[@source]
  (@oldest_at, @length, @flow) = (source.next, source.flow.length, source.index)
}

// Returns the oldest frame, which may not have been offered yet, or none if no more will be. A tie
// goes to the earlier flow.
pub fn Queue.first(self) -> Frame? {
  if @oldest_at == never_time { return none }
  Frame { flow: @flow, offered_at: @oldest_at }
}

// Removes the first frame, which left the station at `now`.
pub inline fn Queue.remove_first(edit self, now: Time) {
  claim if old @oldest_at != never_time { @gone() == (old self).gone() + 1 }

  if @is_ahead() {
    @note_first()
    if @oldest_at != never_time { @advance(now) }
  } else {
    @advance(now)
    @note_first()
  }
}

// Takes a frame from the source that has the soonest, and finds the source for the one after.
inline fn Queue.advance(edit self, now: Time) {
  claim @sources.sum(source => source.gone()) == (old @sources).sum(source => source.gone()) + 1

  next = @sources[@source].advance(now)
  if edit @offers is some(offers) {
    offers.set(@source, next)
    @source = offers.first().id
  } else {
    // Which is older is anyone's guess, so this has no branch. Source 0 wins a tie.
    @source ^= Int(@rival_at - @source < next)
    @rival_at = max(next, @rival_at)
  }
}

// Says whether `take_burst` is worth trying. This spares most frames the cost of finding their
// room.
pub inline fn Queue.may_burst(edit self) -> Bool {
  claim @gone() == (old self).gone() and @oldest_at == old @oldest_at and @length == old @length

  if @frames_to_pause == 0 { return @mix is not :no_nonstop }
  @frames_to_pause -= 1
  false
}

// Removes the `nonstop` frames that the station would send back to back, as far as they fit in the
// room, which can't outlast the run. It leaves each flow's last frame, and stops before any other
// frame is offered.
pub inline fn Queue.take_burst(edit self, room: Room) -> Burst? {
  require @mix is not :no_nonstop
  claim @gone() == (old self).gone() + if result is some(burst) { burst.size() } else { 0 }
  claim if result is some(burst) { burst.is_in(room) }

  if @oldest_at > room.start { return none }
  if @mix is :nonstop_among_others {
    is_roomy = (room.start_limit - room.start) / least_burst >= @length + room.gap
    return if is_roomy { @find_burst(room) } else { none }
  }

  // `find_burst` would give the same, but its search would cost more than a short burst saves.
  edit source = @sources[0]
  head = Head { flow: @flow, offered_at: @oldest_at, length: @length }
  burst = try Burst.fit(head, [], room, most: source.frames_to_plan())
  source.skip(burst, burst.first)
  @oldest_at = burst.end
  burst
}

fn Queue.find_burst(edit self, room: Room) -> Burst? {
  proved require @mix is not :no_nonstop
  claim @gone() == (old self).gone() + if result is some(burst) { burst.size() } else { 0 }
  claim if result is some(burst) { burst.is_in(room) } and @mix == old @mix

  (ids, other_offer) = @cycle_order(room.start)
  burst = @fit_cycle(ids, Room { ..room, end_limit: min(room.end_limit, other_offer) }) else {
    @pause_longer(ids.size)
    return none
  }

  if burst.frames() < least_burst { @pause_longer(ids.size) } else { @pause = 0 }
  for index, id in ids {
    invariant @sources.sum(source => source.gone())
      == (old @sources).sum(source => source.gone()) + index * burst.cycles

    @sources[id].skip(burst, if index == 0 { burst.first } else { burst.rest[index - 1] })
    if edit @offers is some(offers) { offers.set(id, @sources[id].next) }
  }

  // After whole cycles, the sources are in the same order.
  if ids.size == 2 and @offers is none { @rival_at = @sources[ids[1]].next }
  @note_first()
  burst
}

inline fn Queue.fit_cycle(self, ids: [Size], room: Room) -> Burst? {
  claim if result is some(burst) { burst.is_in(room) and 1 + burst.rest.size == ids.size }

  first = try ids.first()
  most = try ids.map(id => @sources[id].frames_to_plan()).min()
  Burst.fit(@sources[first].head(), ids[1..].map(id => @sources[id].head()), room, most)
}

// `cost` is how many sources the last try looked at.
inline fn Queue.pause_longer(edit self, cost: Size) {
  @pause = u16(min(2 * Int(@pause) + 1, max_pause))
  @frames_to_pause = u32(min(Int(@pause) * max(cost, 1), Int(u32.max_value())))
}

// Returns the `nonstop` sources whose frames are at the front of the queue by `time`, in order, and
// when the frame after those is offered.
fn Queue.cycle_order(edit self, time: Span) -> (List<Size>, Start) {
  claim @sources == old @sources

  var ids = List<Size>()
  edit offers = @offers else {
    for id in [@source, @source ^ 1] {
      source = @sources.get(id) else break
      if not source.is_in_cycle(time) { return (ids, source.next) }
      ids.push(id)
    }

    return (ids, never_time)
  }

  while @sources[offers.first().id].is_in_cycle(time) and offers.first().due <= time {
    ids.push(offers.first().id)
    offers.set(offers.first().id, never_time)
  }

  other_offer = offers.first().due
  for id in ids { offers.set(id, @sources[id].next) }
  (ids, other_offer)
}

// Returns how many frames haven't left, if the run ends with the queue as it is.
pub fn Queue.backlog(self) -> i128 {
  var total: i128 = @frames_ahead()
  for source in @sources { total += source.backlog() }
  total
}

// Returns how many frames have been removed.
pub fn Queue.departures(self) -> Int {
  claim result == @gone()

  @sources.sum(source => source.departures()) - @frames_ahead()
}

fn Queue.frames_ahead(self) -> Int { Int(@is_ahead() and @oldest_at != never_time) }

fn Source.departures(self) -> Int {
  claim result == @gone()

  @planned - @later.size - Int(@next != never_time)
}

fn Source.is_in_cycle(self, time: Span) -> Bool { @flow.pace is :nonstop and @next <= time }

fn Source.head(self) -> Head {
  Head { flow: @index, offered_at: @next, length: @flow.length }
}

inline fn Source.frames_to_plan(self) -> Int { @limit - @planned }

// Removes a `nonstop` flow's frames in a burst, where its first is `frame`.
inline fn Source.skip(edit self, burst: Burst, frame: CycleFrame) {
  require @next != never_time
  claim @gone() == (old self).gone() + burst.cycles

  @planned += burst.cycles
  @next = burst.last_end_of(frame)
}

// Moves on to the next offer, and returns its time.
inline fn Source.advance(edit self, now: Time) -> ignorable Start {
  claim @gone() == (old self).gone() + 1

  if @later.pop() is some(time) {
    @next = time
    return time
  }

  last = Span.of(@next) else panic("a flow that has ended has no frame to remove")
  match @flow.pace {
    :at_once => @plan_one(last)
    :periodic(period) => @plan_one(last + period)
    :poisson(mean) => @plan_at_random(last, mean)
    :nonstop => @plan_one(now)
  }

  @next
}

// A frame that's due when the run ends, or after that, is never offered.
inline fn Source.plan_one(edit self, time: Int) {
  proved require @later.is_empty()
  claim @gone() == old @planned

  if time < @duration and @planned < @limit {
    @next = time
    @planned += 1
  } else {
    @next = never_time
  }
}

// Plans the offers that follow `last`, with exponentially distributed waits.
simd fn Source.plan_at_random(edit self, last: Span, mean: Length) {
  proved require @later.is_empty()
  claim @gone() == old @planned

  // These are the bits of `rng.float()`. Each step has its own loop, so that the logarithms are
  // vectorized even where the conversions can't be.
  var draws = [0; batch_size]
  var reals = [0.0; batch_size]
  var waits: [Span; batch_size] = [0; batch_size]
  for edit draw in draws { draw = Int(@rng.next() >> 11) }
  for k in 0..batch_size { reals[k] = F64(draws[k]) }
  for edit real in reals {
    real = (-F64(mean) * (1.0 - real / F64(1 << 53)).ln()).round()
  }

  // A wait that's longer than the longest run is as good as that long.
  for k in 0..batch_size { waits[k] = reals[k].to_int_clamped(0, max_span) }

  @later.grow_to(batch_size, 0)
  var time: Span = last, count = 0
  for k in 0..batch_size {
    if time + waits[k] >= @duration { break }
    time += waits[k]
    @later[batch_size - 1 - k] = time
    count += 1
  }

  // Once an offer is too late, so are all the rest.
  count = min(count, @limit - @planned)
  @planned += count
  if count < batch_size {
    @limit = @planned
    @later.remove_range(0, batch_size - count)
  }

  @next = @later.pop() else never_time
}

fn Source.backlog(self) -> Int {
  if @next == never_time { return 0 }
  left = @limit - @departures()
  match @flow.pace {
    :at_once => left
    :periodic(period) => min(left, (@duration - @next).ceil_div(period))
    :nonstop => 1
    :poisson(_) => {
      var rest = copy self
      while rest.next != never_time { rest.advance(@duration) }
      rest.planned - @departures()
    }
  }
}
