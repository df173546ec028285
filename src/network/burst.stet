// Frames that a station sends back to back, while nothing is in its way.
//
// A `nonstop` flow offers its next frame as the last one leaves, which puts it at the back of the
// queue. So a station's `nonstop` flows send one frame each, and that cycle comes round again
// and again.
import ./signals { Length, Span, Time }

// A flow's oldest frame. `flow` is an index into the scenario's flows.
pub data Head { flow: Size, offered_at: Span, length: Length }

// That frame, with when it's sent in the first cycle.
pub data CycleFrame { flow: Size, offered_at: Span, start: Span, end: Span } where start < end

// The time for which a station has the cable to itself, from `start` on.
pub data Room {
  start: Span,
  gap: Span,
  start_limit: Span,  // Every frame has to start before this,
  end_limit: Span,    // and end before this.
}

// A cycle is `first` and then `rest`. They're apart so that a single flow's burst allocates
// nothing, as a saturated cable has one between every two collisions.
pub type Burst {
  pub readonly first: CycleFrame,
  pub readonly rest: List<CycleFrame>,
  pub readonly gap: Span,
  pub readonly period: Time,  // how long a cycle takes, with the gap after it
  pub readonly cycles: Length,
  pub readonly last_shift: Span,  // how much later the last cycle is than the first
  pub readonly end: Span,         // when the last frame ends
}
  claim @period >= 1 and @last_shift == (@cycles - 1) * @period
  claim every i in 0..@rest.size { @rest[i].start == @frame(i).end + @gap }
  claim @first.start + @period == @last().end + @gap
  claim @end == @last().end + @last_shift
  claim @first.end <= @last().end and every frame in @rest { frame.end <= @last().end }

// Returns how many frames it has.
pub spec fn Burst.size(self) -> Int { @cycles * (1 + @rest.size) }

// Returns the frame at this index in the cycle.
pub spec fn Burst.frame(self, index: Int) -> CycleFrame {
  if 1 <= index <= @rest.size { @rest[index - 1] } else { @first }
}

pub spec fn Burst.last(self) -> CycleFrame { @frame(@rest.size) }

pub spec fn Burst.last_start(self) -> Int { @end - (@last().end - @last().start) }

pub spec fn Burst.is_in(self, room: Room) -> Bool {
  @first.start == room.start
    and @gap == room.gap
    and @last_start() < room.start_limit
    and @end < room.end_limit
}

// Returns as many whole cycles as fit, up to `most`, or none if that isn't even one.
pub inline fn Burst.fit(head: Head, others: [Head], room: Room, most: Int) -> Burst? {
  claim if result is some(burst) {
    burst.is_in(room)
      and burst.first.offered_at == head.offered_at
      and burst.rest.size == others.size
      and burst.cycles <= most
  }

  if most < 1 { return none }
  first = try head.sent_at(room.start, room)
  var rest = List<CycleFrame>(), last = first
  for other in others {
    last = try other.sent_at(last.end + room.gap, room)
    rest.push(last)
  }

  period = last.end + room.gap - room.start
  slack = min(room.start_limit - last.start, room.end_limit - last.end) - 1
  more = min(slack / period, most - 1)
  last_shift = more * period
  Burst {
    first,
    rest,
    gap: room.gap,
    period,
    cycles: more + 1,
    last_shift,
    end: last.end + last_shift,
  }
}

inline fn Head.sent_at(self, start: Time, room: Room) -> CycleFrame? {
  end = start + @length
  if start >= room.start_limit or end >= room.end_limit { return none }
  CycleFrame { flow: @flow, offered_at: @offered_at, start, end }
}

pub inline fn Burst.frames(self) -> Int {
  claim result == @size()

  @cycles * (1 + @rest.size)
}

// Returns when a frame ends, the last time that it comes round.
pub inline fn Burst.last_end_of(self, frame: CycleFrame) -> Int { frame.end + @last_shift }

// Returns the time from offer to end, for all the times that a frame comes round. Each is offered
// as the one before it ends, so their waits follow one another.
pub inline fn Burst.total_wait(self, frame: CycleFrame) -> Int {
  @last_end_of(frame) - frame.offered_at
}

// Returns when a frame ends, the nth time that it comes round.
pub fn Burst.end_of(self, frame: CycleFrame, nth: Int) -> Int { frame.end + (nth - 1) * @period }

// Returns how many of the times that a frame comes round have ended by `time`.
pub fn Burst.ended_by(self, frame: CycleFrame, time: Int) -> Int {
  claim 0 <= result <= @cycles
  claim every nth in 1..=@cycles { (nth <= result) == (frame.end + (nth - 1) * @period <= time) }

  if time < frame.end { 0 } else { min((time - frame.end) / @period + 1, @cycles) }
}
