// Works out, for the stations in a round, which of them start and when their signals end.
import masks
import ./group { Group, Offset, Rules }
import ./signals { Length, Place, Signal, Span, StationId, Start, Time }
import ./wake { Wake, last_wake }

// Up to n contenders, where n is a multiple of 8. Each is at one index in the arrays, which mean
// what a Group's do. A function's w is the width of the groups that it works in.
pub type Contest<n> {
  pub readonly id: [StationId; n],
  place: [Place; n],
  length: [Span; n],
  pub readonly start: [Start; n],
  pub readonly first_edge: [Offset; n],
  pub readonly end: [Time; n],
}

pub data Entry { id: StationId, place: Place, length: Length, ready: Start }

// The wake of the new signals, and whether they leave a lull.
pub data Verdict { wake: Wake = Wake {}, has_lull: Bool = false }

pub fn Contest.new<n>() -> Contest<n> {
  Contest {
    id: [0; n],
    place: [0; n],
    length: [0; n],
    start: [0; n],
    first_edge: [0; n],
    end: [0; n],
  }
}

pub inline fn Contest.enter(edit self, index: Size, entry: Entry) {
  @id[index] = entry.id
  @place[index] = entry.place
  @length[index] = entry.length
  @start[index] = entry.ready
}

// Decides among the first `count` that were entered. `passed` and `spreading` are the earlier
// signals.
pub inline fn Contest.decide(
  edit self,
  count: Size,
  passed: Wake,
  spreading: [Signal],
  rules: Rules,
) -> Verdict {
  for at in 0..count by 8 {
    var lanes = @group<8>(at)
    lanes.defer(count - at, passed, spreading, rules)
    for k in 0..8 { @start[at + k] = lanes.start[k] }
  }

  var verdict = Verdict {}
  for at in 0..count by 8 {
    var lanes = @group<8>(at)
    lanes.first_edge = [group.unheard; 8]
    lanes.hear_earlier(spreading)
    for other in 0..count { lanes.hear_rival(@place[other], @start[other], other - at) }
    lanes.finish(rules)
    @store(at, lanes)
    verdict.wake.add(lanes.wake(rules.gap, k => lanes.first_edge[k] >= 0))
    verdict.has_lull |= lanes.has_lull(rules.gap)
  }

  verdict
}

// Does the same if there are at most w, which are the first `count` of the entries. It has no loop
// whose length depends on `count`, so there's no branch to guess.
pub inline fn Contest.decide_few<n, w>(
  edit self,
  entry: fn(Size) -> Entry,
  count: Size,
  passed: Wake,
  spreading: [Signal],
  rules: Rules,
) -> Verdict {
  var lanes = Group.new<w>()
  for k in 0..w { @id[k] = entry(k).id }
  for k in 0..w { lanes.place[k] = entry(k).place }
  for k in 0..w { lanes.start[k] = entry(k).ready }
  for k in 0..w { lanes.length[k] = entry(k).length }
  lanes.defer(count, passed, spreading, rules)
  lanes.hear_earlier(spreading)
  lanes.hear_each_other()
  lanes.finish(rules)
  @store(0, lanes)
  Verdict {
    wake: lanes.wake(rules.gap, k => lanes.first_edge[k] >= 0),
    has_lull: lanes.has_lull(rules.gap),
  }
}

inline fn Contest.group<n, w>(self, at: Size) -> Group<w> {
  require at + w <= n

  var lanes = Group.new<w>()
  for k in 0..w { lanes.place[k] = @place[at + k] }
  for k in 0..w { lanes.length[k] = @length[at + k] }
  for k in 0..w { lanes.start[k] = @start[at + k] }
  for k in 0..w { lanes.first_edge[k] = @first_edge[at + k] }
  for k in 0..w { lanes.end[k] = @end[at + k] }
  lanes
}

inline fn Contest.store<n, w>(edit self, at: Size, lanes: Group<w>) {
  require at + w <= n

  for k in 0..w { @place[at + k] = lanes.place[k] }
  for k in 0..w { @length[at + k] = lanes.length[k] }
  for k in 0..w { @start[at + k] = lanes.start[k] }
  for k in 0..w { @first_edge[at + k] = lanes.first_edge[k] }
  for k in 0..w { @end[at + k] = lanes.end[k] }
}

// Returns the signal of a contender that starts.
pub inline fn Contest.signal(self, index: Size) -> Signal {
  start = @start[index]
  frame_stop = start + min(@first_edge[index], @length[index])
  Signal { sender: @id[index], place: @place[index], start, frame_stop, end: @end[index] }
}

// Returns a wake that every later start waits for, as it waits for one of the new signals.
pub inline fn Contest.first_wake<n, w>(self, groups: Size, gap: Span) -> Wake {
  var first = last_wake
  for index in 0..groups {
    next = @group<w>(index * w).first_wake(gap)
    first = Wake {
      rightward: min(first.rightward, next.rightward),
      leftward: min(first.leftward, next.leftward),
    }
  }

  first
}

// Adds each new signal to `passed` if `next` follows it, and otherwise to `spreading`.
pub inline fn Contest.sort_out<n, w>(
  self,
  groups: Size,
  gap: Span,
  next: Wake,
  edit passed: Wake,
  edit spreading: List<Signal>,
) {
  for index in 0..groups {
    var kept = u64(@group<w>(index * w).sort_out(gap, next, edit passed))
    while kept != 0 {
      spreading.push(@signal(index * w + masks.first_set_bit(kept)))
      kept = masks.clear_first_set_bit(kept)
    }
  }
}
