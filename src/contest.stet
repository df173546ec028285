// Works out, for several stations at once, which of them start and when their signals end.
//
// Each station has a lane in a vector, and each signal is tried against all the lanes together.
import masks
import ./signals { Length, Place, Signal, Span, StationId, Start, Time, max_span, never_time }
import ./wake { Leftward, Rightward, Wake }

const lane_count = 8

// A time that's counted from a contender's start.
type Offset = Int where -6 * max_span <= it <= unheard

pub const unheard = 6 * max_span

pub data Rules { gap: Span, jam: Length, duration: Span }

// Up to n contenders, where n is a multiple of the lane count. Each is at one index in the arrays.
//
// Once it's decided, `first_edge` is how long after its `start` a contender hears another signal,
// or `unheard` if its own meets none. If that's negative, it doesn't start.
pub type Contest<n> {
  pub readonly id: [StationId; n],
  pub readonly place: [Place; n],
  length: [Length; n],
  pub readonly start: [Start; n],
  pub readonly first_edge: [Offset; n],
  pub readonly end: [Time; n],
}

// Whoever starts next waits for one of the new signals to pass. If one of those ends, with its gap,
// before every other has reached it, there's a lull in which to start without hearing them all.
pub data Verdict { wake: Wake, has_lull: Bool }

pub fn Contest.new<n>() -> Contest<n> {
  Contest {
    id: [0; n],
    place: [0; n],
    length: [1; n],
    start: [0; n],
    first_edge: [0; n],
    end: [0; n],
  }
}

pub inline fn Contest.enter(
  edit self,
  index: Size,
  id: StationId,
  place: Place,
  ready: Start,
  length: Length,
) {
  @id[index] = id
  @place[index] = place
  @start[index] = ready
  @length[index] = length
}

// Returns the signal of a contender that starts.
pub inline fn Contest.signal(self, index: Size) -> Signal {
  start = @start[index]
  frame_stop = start + min(@first_edge[index], @length[index])
  Signal { sender: @id[index], place: @place[index], start, frame_stop, end: @end[index] }
}

// Decides among the first `count`. They all wait for `passed`, and `spreading` has the other
// earlier signals, which one of them may not have heard yet.
pub inline fn Contest.decide(
  edit self,
  count: Size,
  passed: Wake,
  spreading: [Signal],
  rules: Rules,
) -> Verdict {
  require count <= n

  // With the usual number of vectors as a constant, the loops over them disappear.
  if count <= lane_count { return @decide_in(1, count, passed, spreading, rules) }
  @decide_in(count.ceil_div(lane_count), count, passed, spreading, rules)
}

inline fn Contest.decide_in(
  edit self,
  vectors: Size,
  count: Size,
  passed: Wake,
  spreading: [Signal],
  rules: Rules,
) -> Verdict {
  for vector in 0..vectors {
    at = vector * lane_count
    var group = @group(at)
    for k in 0..lane_count {
      group.start[k] = max(group.start[k], passed.passes(group.place[k]))
    }

    if not spreading.is_empty() { group.defer(spreading, rules.gap) }
    for k in 0..lane_count {
      is_out = (group.start[k] > rules.duration) | (k >= count - at)
      @start[at + k] = if is_out { never_time } else { group.start[k] }
    }
  }

  var rightward: [Rightward; lane_count] = [-max_span; lane_count]
  var leftward: [Leftward; lane_count] = [0; lane_count]
  var lulls: u32 = 0
  for vector in 0..vectors {
    at = vector * lane_count
    var group = @group(at)
    for signal in spreading { group.add_earlier(signal.place, signal.start) }
    for other in 0..count { group.add_rival(@place[other], @start[other], other - at) }

    var ends: [Time; lane_count] = [0; lane_count]
    for k in 0..lane_count {
      group.first[k] = if group.start[k] > rules.duration { -1 } else { group.first[k] }
    }

    for k in 0..lane_count {
      length = @length[at + k]
      ends[k] = min(group.start[k], rules.duration)
        + if group.first[k] < length { max(group.first[k], 0) + rules.jam } else { length }
    }

    for k in 0..lane_count { @first_edge[at + k] = group.first[k] }
    for k in 0..lane_count { @end[at + k] = ends[k] }
    for k in 0..lane_count {
      rightward[k] = if group.first[k] >= 0 {
        max(rightward[k], ends[k] + rules.gap - group.place[k])
      } else {
        rightward[k]
      }

      leftward[k] = if group.first[k] >= 0 {
        max(leftward[k], ends[k] + rules.gap + group.place[k])
      } else {
        leftward[k]
      }
    }

    for k in 0..lane_count {
      is_short = (group.first[k] >= 0) & (ends[k] + rules.gap - group.start[k] <= group.last[k])
      lulls |= if is_short { u32(1) << k } else { 0 }
    }
  }

  var wake = Wake {}
  for k in 0..lane_count { wake.rightward = max(wake.rightward, rightward[k]) }
  for k in 0..lane_count { wake.leftward = max(wake.leftward, leftward[k]) }
  Verdict { wake, has_lull: lulls != 0 }
}

// One vector's worth of contenders. The front edges of the signals that each one's will meet reach
// it from `first` to `last` after it starts.
type Group {
  place: [Place; lane_count] = [0; lane_count],
  start: [Start; lane_count] = [0; lane_count],
  first: [Offset; lane_count] = [unheard; lane_count],
  last: [Offset; lane_count] = [0; lane_count],
}

inline fn Contest.group(self, at: Size) -> Group {
  require at + lane_count <= n

  var group = Group {}
  for k in 0..lane_count { group.place[k] = @place[at + k] }
  for k in 0..lane_count { group.start[k] = @start[at + k] }
  group
}

// Returns a wake that every later start waits for, if there was a start in this contest.
pub inline fn Contest.first_wake(self, count: Size, gap: Span) -> Wake {
  var rightward: Rightward = 4 * max_span, leftward: Leftward = 5 * max_span
  for vector in 0..count.ceil_div(lane_count) {
    at = vector * lane_count
    group = @group(at)
    for k in 0..lane_count {
      rightward = min(
        rightward,
        if @first_edge[at + k] >= 0 { @end[at + k] + gap - group.place[k] } else { 4 * max_span },
      )
    }

    for k in 0..lane_count {
      leftward = min(
        leftward,
        if @first_edge[at + k] >= 0 { @end[at + k] + gap + group.place[k] } else { 5 * max_span },
      )
    }
  }

  Wake { rightward, leftward }
}

// Adds each new signal to `passed` if `next` follows it, and otherwise to `spreading`.
pub inline fn Contest.sort_out(
  self,
  count: Size,
  gap: Span,
  next: Wake,
  edit passed: Wake,
  edit spreading: List<Signal>,
) {
  for vector in 0..count.ceil_div(lane_count) {
    at = vector * lane_count
    group = @group(at)
    var rightward = passed.rightward, leftward = passed.leftward, kept: u32 = 0
    for k in 0..lane_count {
      is_gone = (@first_edge[at + k] >= 0) & next.follows(group.place[k], group.start[k])
      rightward =
        max(rightward, if is_gone { @end[at + k] + gap - group.place[k] } else { -max_span })
    }

    for k in 0..lane_count {
      is_gone = (@first_edge[at + k] >= 0) & next.follows(group.place[k], group.start[k])
      leftward = max(leftward, if is_gone { @end[at + k] + gap + group.place[k] } else { 0 })
    }

    for k in 0..lane_count {
      is_kept = (@first_edge[at + k] >= 0) & (not next.follows(group.place[k], group.start[k]))
      kept |= if is_kept { u32(1) << k } else { 0 }
    }

    passed = Wake { rightward, leftward }
    var rest = u64(kept)
    while rest != 0 {
      spreading.push(@signal(at + masks.first_set_bit(rest)))
      rest = masks.clear_first_set_bit(rest)
    }
  }
}

// Puts off each start until none of the signals holds it back. Waiting for one can bring a station
// under another, so this goes on until nothing moves.
inline fn Group.defer(edit self, spreading: [Signal], gap: Span) {
  loop {
    before = @start
    for signal in spreading {
      for k in 0..lane_count {
        travel = (@place[k] - signal.place).abs()
        passed = signal.end + gap + travel
        @start[k] = if signal.start + travel < @start[k] {
          max(@start[k], passed)
        } else {
          @start[k]
        }
      }
    }

    if spreading.size == 1 { break }
    var moved: u32 = 0
    for k in 0..lane_count {
      moved |= if @start[k] != before[k] { u32(1) << k } else { 0 }
    }

    if moved == 0 { break }
  }
}

// An earlier signal that has already reached a contender has also passed it.
inline fn Group.add_earlier(edit self, place: Place, start: Span) {
  for k in 0..lane_count {
    edge = start - @start[k] + (@place[k] - place).abs()
    @first[k] = if edge >= 0 { min(@first[k], edge) } else { @first[k] }
    @last[k] = max(@last[k], edge)
  }
}

// A rival that would hear a contender before starting isn't heard by it. One that's held back by a
// third station is counted, but that changes no first edge, as the third's gets there sooner.
inline fn Group.add_rival(edit self, place: Place, start: Start, own_lane: Int) {
  for k in 0..lane_count {
    travel = (@place[k] - place).abs()
    lag = start - @start[k]
    counts = (lag <= travel) & (k != own_lane)
    @first[k] = if counts { min(@first[k], lag + travel) } else { @first[k] }
    @last[k] = if counts { max(@last[k], lag + travel) } else { @last[k] }
  }
}
