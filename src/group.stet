// One vector's worth of stations that may start, with a lane for each. Each signal is tried against
// all the lanes together.
import ./signals { Length, Place, Signal, Span, Start, Time, max_span, never_time }
import ./wake { Leftward, Rightward, Wake, last_wake }

// A time that's counted from a station's start.
pub type Offset = Int where -6 * max_span <= it <= unheard

pub const unheard = 6 * max_span

pub data Rules { gap: Span, jam: Length, duration: Span }

// The front edges of the signals that a station's own will meet reach it from `first_edge` to
// `last_edge` after its `start`. If there are none, those stay `unheard` and 0. A station whose
// `first_edge` is negative has heard another by then, and doesn't start.
pub data Group<w> {
  place: [Place; w],
  length: [Span; w],
  start: [Start; w],
  first_edge: [Offset; w],
  last_edge: [Offset; w],
  end: [Time; w],
}

pub inline fn Group.new<w>() -> Group<w> {
  Group {
    place: [0; w],
    length: [0; w],
    start: [0; w],
    first_edge: [unheard; w],
    last_edge: [0; w],
    end: [0; w],
  }
}

// Puts off each start until the earlier signals allow it. `passed` is the wake of those that every
// station will have heard, and `spreading` has the rest. Lanes from `count` on aren't in use.
pub inline fn Group.defer(edit self, count: Int, passed: Wake, spreading: [Signal], rules: Rules) {
  for k in 0..w { @start[k] = max(@start[k], passed.passes(@place[k])) }

  // Waiting for one signal can bring a station under another, so this goes on until nothing moves.
  if not spreading.is_empty() {
    while @defer_once(spreading, rules.gap) {}
  }

  for k in 0..w {
    @start[k] = if (@start[k] > rules.duration) | (k >= count) { never_time } else { @start[k] }
  }
}

inline fn Group.defer_once(edit self, spreading: [Signal], gap: Span) -> Bool {
  before = @start
  for signal in spreading {
    for k in 0..w {
      travel = (@place[k] - signal.place).abs()
      passed = signal.end + gap + travel
      @start[k] = if signal.start + travel < @start[k] { max(@start[k], passed) } else { @start[k] }
    }
  }

  var moved: u32 = 0
  for k in 0..w {
    moved |= if @start[k] != before[k] { u32(1) << k } else { 0 }
  }

  spreading.size > 1 and moved != 0
}

// An earlier signal that has reached a station by its start has also passed it.
pub inline fn Group.hear_earlier(edit self, spreading: [Signal]) {
  for signal in spreading {
    for k in 0..w {
      edge = signal.start - @start[k] + (@place[k] - signal.place).abs()
      @first_edge[k] = if edge >= 0 { min(@first_edge[k], edge) } else { @first_edge[k] }
      @last_edge[k] = max(@last_edge[k], edge)
    }
  }
}

pub inline fn Group.hear_each_other(edit self) {
  for turn in 1..w {
    var place = copy @place, start = copy @start
    for k in 0..w { place[k] = @place[(k + turn) % w] }
    for k in 0..w { start[k] = @start[(k + turn) % w] }
    for k in 0..w { @hear(k, place[k], start[k], true) }
  }
}

// `own_lane` is the rival's lane, which is out of range if it's in another group.
pub inline fn Group.hear_rival(edit self, place: Place, start: Start, own_lane: Int) {
  for k in 0..w { @hear(k, place, start, k != own_lane) }
}

// A rival that would hear this lane's station before starting isn't heard by it. One that's held
// back by a third station is counted, but that changes no first edge, as the third's comes sooner.
inline fn Group.hear(edit self, k: Size, place: Place, start: Start, is_other: Bool) {
  travel = (@place[k] - place).abs()
  lag = start - @start[k]
  counts = (lag <= travel) & is_other
  @first_edge[k] = if counts { min(@first_edge[k], lag + travel) } else { @first_edge[k] }
  @last_edge[k] = if counts { max(@last_edge[k], lag + travel) } else { @last_edge[k] }
}

// Works out the ends, once every signal has been heard. Those of stations that don't start mean
// nothing.
pub inline fn Group.finish(edit self, rules: Rules) {
  for k in 0..w {
    @first_edge[k] = if @start[k] > rules.duration { -1 } else { @first_edge[k] }
  }

  for k in 0..w {
    is_jammed = @first_edge[k] < @length[k]
    sent_for = if is_jammed { max(@first_edge[k], 0) + rules.jam } else { @length[k] }
    @end[k] = min(@start[k], rules.duration) + sent_for
  }
}

// Whoever starts next waits for one of the round's signals to pass. If one of those ends, with its
// gap, before every other has reached it, there's a lull in which to start without hearing them
// all.
pub inline fn Group.has_lull(self, gap: Span) -> Bool {
  var lulls: u32 = 0
  for k in 0..w {
    is_short = (@first_edge[k] >= 0) & (@end[k] + gap - @start[k] <= @last_edge[k])
    lulls |= if is_short { u32(1) << k } else { 0 }
  }

  lulls != 0
}

// Returns the wake of the signals in the lanes for which `is_in` is true.
pub inline fn Group.wake(self, gap: Span, is_in: fn(Size) -> Bool) -> Wake {
  var rightward: Rightward = -max_span, leftward: Leftward = 0
  for k in 0..w {
    rightward = max(rightward, if is_in(k) { @end[k] + gap - @place[k] } else { -max_span })
  }

  for k in 0..w {
    leftward = max(leftward, if is_in(k) { @end[k] + gap + @place[k] } else { 0 })
  }

  Wake { rightward, leftward }
}

// Returns the latest wake that's no later, either way, than that of any signal here.
pub inline fn Group.first_wake(self, gap: Span) -> Wake {
  var rightward = last_wake.rightward, leftward = last_wake.leftward
  for k in 0..w {
    rightward = min(
      rightward,
      if @first_edge[k] >= 0 { @end[k] + gap - @place[k] } else { last_wake.rightward },
    )
  }

  for k in 0..w {
    leftward = min(
      leftward,
      if @first_edge[k] >= 0 { @end[k] + gap + @place[k] } else { last_wake.leftward },
    )
  }

  Wake { rightward, leftward }
}

// Returns a bit for each lane whose signal `next` doesn't follow, and adds the others to `passed`.
pub inline fn Group.sort_out(self, gap: Span, next: Wake, edit passed: Wake) -> u32 {
  passed.add(@wake(gap, k => (@first_edge[k] >= 0) & next.follows(@place[k], @start[k])))
  var kept: u32 = 0
  for k in 0..w {
    is_kept = (@first_edge[k] >= 0) & (not next.follows(@place[k], @start[k]))
    kept |= if is_kept { u32(1) << k } else { 0 }
  }

  kept
}
