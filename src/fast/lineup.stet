// The stations, in about the order in which they'll be ready to send.
//
// The soonest have keys in the front. A key is a rounded-down time, and then an id. Stations in one
// tick can be out of order, so callers get exact times from `ready_at`. All the other stations wait
// in a tree.
import ../network/signals { Span, Start, StationId, never_time }
import ../network/timers { Timers }
import ./front { Front, Rank, front_size, is_before, no_key, row_size, vacant }

type Shift = Int where 0 <= it <= 24
type Base = Int where -(1 << 40) <= it <= signals.max_span

// Turns times into keys. A tick lasts for `n << shift`, and the first one begins at `base`.
type Ticks<n> { base: Base, shift: Shift }

// The first tick is left empty, so that no key is `vacant`.
inline fn Ticks.starting_at<n>(time: Span, shift: Shift) -> Ticks<n> {
  claim result.earliest() == time and time < result.time_of(no_key)

  Ticks { base: time - (n << shift), shift }
}

spec fn Ticks.earliest(self) -> Int {
  opaque
  @base + (n << @shift)
}

// Returns when a key's tick begins.
spec fn Ticks.time_of(self, key: Int) -> Int {
  opaque
  @base + ((key / n * n) << @shift)
}

// Says whether a key's tick is the one that has `time` in it.
spec fn Ticks.is_for(self, key: Int, time: Int) -> Bool {
  @time_of(key) <= time < @time_of(key) + (n << @shift)
}

inline fn Ticks.begins(self, key: u32) -> Int {
  claim result == @time_of(key)

  @base + (Int(key & ~u32(n - 1)) << @shift)
}

inline fn Ticks.key(self, id: StationId, time: Start) -> u32 {
  proved require id < n and @earliest() <= time < @time_of(no_key)
  claim result % n == id and @is_for(result, time)
  claim result != vacant and result != no_key

  exact = u32((time - @base) >> @shift)
  key = (exact & ~u32(n - 1)) | u32(id)
  key
}

proof fn ticks_are_in_order<n>(ticks: Ticks<n>) {
  claim every a: u32, b: u32 {
    if a / n < b / n { ticks.time_of(a) + (n << ticks.shift) <= ticks.time_of(b) }
  }

  claim every a: u32, b: u32 {
    if a / n == b / n { ticks.time_of(a) == ticks.time_of(b) }
  }

  claim (n << ticks.shift) > 0
}

// It has room for n stations, where n is a power of two. The front's stations are ready up to
// `horizon`, and the tree's from then on.
pub type Lineup<n> {
  front: Front = Front.new(),
  ticks: Ticks<n>,
  pub readonly horizon: Start = 0,
  pub readonly ready: [Start; n] = [never_time; n],
  back: Timers,

  // The stations that have been taken out, and how many of those left a vacant place in the front.
  pub readonly taken: ProofOnly<List<StationId>> = proof_only([]),
  vacancies: ProofOnly<Int> = proof_only(0),
}
  // No station is lost: it's been taken out, or is in the front or the tree, or will never be
  // ready.
  claim every id in 0..n {
    @taken.has(id)
      or is_in_front<n>(@front, id)
      or @back.due(id) == @ready[id]
      or @ready[id] == never_time
  }

  // Each is in only one of those places, under its own time.
  claim every rank in 0..front_size {
    key = @front.at(rank)
    if key != vacant and key != no_key {
      @ticks.is_for(key, @ready[key % n])
        and @ready[key % n] < never_time
        and @back.due(key % n) == timers.off
        and not @taken.has(key % n)
    }
  }
  claim every id: Size {
    @back.due(id) == timers.off
      or (id < n and @back.due(id) == @ready[id] >= @horizon and not @taken.has(id))
  }
  claim every j in 0..@taken.size {
    @taken[j] < n and every i in 0..j { @taken[i] != @taken[j] }
  }

  // There's a place, and a key, for each one that will come back before the horizon.
  claim 0 <= @vacancies <= min(@taken.size, front_size)
  claim every rank in 0..front_size { (@front.at(rank) == vacant) == (rank < @vacancies) }
  claim every i in @vacancies..@taken.size {
    @ready.get(@taken[i]) is some(time) and time >= @horizon
  }
  claim every id in 0..n { @ready[id] >= @ticks.earliest() }
  claim @horizon <= @ticks.time_of(no_key)

spec fn is_in_front<n>(keys: Front, id: Int) -> Bool {
  any rank in 0..front_size {
    keys.at(rank) != vacant and keys.at(rank) != no_key and keys.at(rank) % n == id
  }
}

// Makes an empty lineup, whose ticks are no longer than `precision`, or else n picoseconds.
pub fn Lineup.new<n>(station_count: Size, precision: Span) -> Lineup<n> {
  require station_count <= n, n.is_power_of_two()
  claim result.is_new() and every id in 0..n { result.ready[id] == never_time }

  Lineup {
    ticks: Ticks.starting_at<n>(0, shift: ((precision / n).bit_width() - 1).clamp(0, 24)),
    back: Timers.new(station_count),
  }
}

pub spec fn Lineup.is_new(self) -> Bool {
  @horizon == 0 and @ticks.earliest() == 0 and @taken.is_empty()
}

pub inline fn Lineup.ready_at(self, id: StationId) -> Start { @ready[id] }

// Says whether the front has a station at this rank.
pub inline fn Lineup.has(self, rank: Rank) -> Bool { @front.key(rank) != no_key }

// Returns the station at rank 0.
pub inline fn Lineup.first(self) -> StationId? {
  proved require @taken.is_empty()
  claim result == if @has(0) { @id(0) } else { none }

  if @front.head == no_key { none } else { Int(@front.head) % n }
}

pub inline fn Lineup.id(self, rank: Rank) -> StationId {
  claim result < n

  Int(@front.key(rank)) % n
}

// Returns a time before which no station in the front is ready, from this rank on.
pub inline fn Lineup.bound(self, rank: Rank) -> Int {
  claim result == @bound_at(rank)
  claim every id in 0..n {
    @ready[id] >= min(result, @horizon)
      or @taken.has(id)
      or any sooner in 0..rank { @id(sooner) == id }
  }

  claim @has(rank) or result >= @horizon

  proof ticks_are_in_order(@ticks)
  @ticks.begins(@front.key(rank))
}

pub spec fn Lineup.bound_at(self, rank: Int) -> Int { @ticks.time_of(@front.at(rank)) }

// Returns a time before which no station at all is ready.
pub inline fn Lineup.floor(self) -> Int {
  proved require @taken.is_empty()
  claim every id in 0..n { @ready[id] >= result }

  min(@bound(0), @horizon)
}

// Adds a station before the first `refill`.
pub fn Lineup.add(edit self, id: StationId, time: Start) {
  proved require @is_new() and id < n and @ready[id] == never_time
  claim @is_new() and @ready == (old @ready).with_item_at(id, time)

  @ready[id] = time
  @back.set(id, time)
}

// Gives a later time to the station at rank 0.
pub inline fn Lineup.delay_first(edit self, id: StationId, time: Start) {
  proved require @taken.is_empty() and @has(0) and id == @id(0) and time >= @ready[id]
  claim @taken.is_empty() and @ready == (old @ready).with_item_at(id, time)

  proof ticks_are_in_order(@ticks)
  @ready[id] = time
  var key = no_key
  if time < @horizon { key = @ticks.key(id, time) } else { @back.set(id, time) }

  @front.shift_in(key)
}

// Takes out the stations at ranks 0 and 1.
pub inline fn Lineup.take_pair(edit self) {
  proved require @taken.is_empty() and @has(1)
  claim @taken == [(old self).id(0), (old self).id(1)]

  proof ticks_are_in_order(@ticks)
  spec pair = [@id(0), @id(1)]
  @front.vacate_pair()
  @taken = proof_only(pair)
  @vacancies = proof_only(2)
}

// Returns how many stations `take_next` would take, if they're all in the first row.
pub inline fn Lineup.count_ready_by(self, time: Start) -> Size {
  proved require @has_few_ready_by(time)
  claim @is_count_by(time, result)

  proof ticks_are_in_order(@ticks)
  @front.count_up_to(@ticks.key(n - 1, time))
}

// Says whether some stations are ready by `time`, and all of those are in the first row.
pub spec fn Lineup.has_few_ready_by(self, time: Int) -> Bool {
  @taken.is_empty()
    and @ready[@id(0)] <= time < @horizon
    and any rank in 0..row_size { time < @bound_at(rank) }
}

pub spec fn Lineup.is_count_by(self, time: Int, count: Int) -> Bool {
  count < row_size and every rank in 0..row_size { (rank < count) == (@bound_at(rank) <= time) }
}

// Takes those out.
pub inline fn Lineup.take_few(edit self, count: Size, time: Start) {
  proved require @has_few_ready_by(time) and @is_count_by(time, count)
  claim @taken.size == count and every rank in 0..count { @taken[rank] == (old self).id(rank) }
  claim @has_taken_all_by(time)

  proof ticks_are_in_order(@ticks)
  spec few = range_list(0, count).map(rank => @front.at(rank) % n)
  @front.vacate_up_to(@ticks.key(n - 1, time))
  @taken = proof_only(few)
  @vacancies = proof_only(count)
}

pub spec fn Lineup.has_taken_all_by(self, time: Int) -> Bool {
  every id in 0..n {
    @taken.has(id) or @ready[id] > time or @ready[id] == never_time
  }
}

// Says whether no station has been put back while others are still out.
pub spec fn Lineup.is_taking(self) -> Bool {
  @vacancies == @taken.size or @vacancies == front_size or @front.at(@vacancies) == no_key
}

// Takes out one more station, after `count` others, if it's ready by `time` or maybe in that tick.
// They have to be put back in the same order, before anything else is asked.
pub fn Lineup.take_next(edit self, count: Size, time: Int) -> StationId? {
  proved require @is_taking() and count == @taken.size and any ready in @ready { ready <= time }
  claim @is_taking()
  claim if result is some(id) {
    @taken == old @taken + [id]
  } else {
    @taken == old @taken and @has_taken_all_by(time)
  }

  proof ticks_are_in_order(@ticks)
  if count < front_size {
    key = @front.key(count)
    if key != no_key and (time >= @horizon or key <= @ticks.key(n - 1, time)) {
      @front.vacate_next(count)
      @taken = proof_only(@taken + [Int(key) % n])
      @vacancies = proof_only(count + 1)
      return Int(key) % n
    }
  }

  timer = @back.first()
  if timer.due > min(time, never_time - 1) { return none }
  @back.set(timer.id, timers.off)
  @taken = proof_only(@taken + [timer.id])
  timer.id
}

// Puts back the first of the stations that were taken out, at a time that's no sooner than its
// last.
pub inline fn Lineup.put_back(edit self, id: StationId, time: Start) {
  proved require @taken.first() == id and time >= @ready[id]
  claim @taken == (old @taken)[1..] and @ready == (old @ready).with_item_at(id, time)

  @ready[id] = time
  @taken = proof_only(@taken[1..])
  var key = no_key
  if time < @horizon {
    key = @ticks.key(id, time)
  } else {
    @back.set(id, time)

    // The front's stations were taken first, so if no place is vacant, this one wasn't among them.
    if @front.key(0) != vacant { return }
  }

  @front.shift_in(key)
  @vacancies = proof_only(@vacancies - 1)
}

// Moves the soonest stations to the front. Returns false if none is ready by `until`.
pub fn Lineup.refill(edit self, until: Span) -> Bool {
  proved require @taken.is_empty()
  claim result == any ready in @ready { ready <= until }
  claim if result { @has(0) }

  @empty_front()
  if @back.first().due > until { return false }

  @ticks = Ticks.starting_at<n>(@back.first().due, @ticks.shift)
  range_end = min(@ticks.begins(no_key), never_time)
  var keys = [no_key; front_size]
  for rank in 0..front_size {
    invariant every j in 0..front_size {
      (keys[j] == no_key) == (j >= rank) and every i in 0..j { is_before(keys[i], keys[j]) }
    }

    invariant every j in 0..rank {
      keys[j] != vacant
        and @ticks.is_for(keys[j], @ready[keys[j] % n])
        and @ready[keys[j] % n] < never_time
        and @back.due(keys[j] % n) == timers.off
    }

    invariant every id in 0..n {
      (any j in 0..rank { keys[j] % n == id })
        or @back.due(id) == @ready[id]
        or @ready[id] == never_time
    }

    invariant every id: Size {
      @back.due(id) == timers.off or (id < n and @back.due(id) == @ready[id])
    }

    invariant rank > 0 or @back.first().due == @ticks.earliest()

    timer = @back.first()
    if timer.due >= range_end { break }
    @back.set(timer.id, timers.off)

    // The stations in one tick come out by their times, but their keys go by id.
    insert(edit keys, rank, @ticks.key(timer.id, timer.due))
  }

  @front = Front.of(keys)
  @horizon = min(range_end, @back.first().due)
  true
}

inline fn Lineup.empty_front(edit self) {
  proved require @taken.is_empty()
  claim @horizon == 0 and every rank in 0..front_size { @front.at(rank) == no_key }

  for rank in 0..front_size {
    invariant every id: Size {
      @back.due(id) == (old @back).due(id) or (id < n and @back.due(id) == @ready[id])
    }

    invariant every done in 0..rank {
      @back.due(@front.at(done) % n) == @ready[@front.at(done) % n]
    }

    key = @front.key(rank)
    if key == no_key { break }
    @back.set(Int(key) % n, @ready[Int(key) % n])
  }

  @front = Front.new()
  @horizon = 0
}

// Adds a key to the first `count`, which are in order.
inline fn insert(edit keys: [u32; front_size], count: Size, key: u32) {
  proved require count < front_size and key != no_key
  proved require every j in 0..front_size {
    keys[j] != key
      and keys[j] != vacant
      and (keys[j] == no_key) == (j >= count)
      and every i in 0..j { is_before(keys[i], keys[j]) }
  }

  claim every j in 0..front_size {
    (keys[j] == no_key) == (j > count) and every i in 0..j { is_before(keys[i], keys[j]) }
  }

  claim every j in 0..=count {
    keys[j] == key
      or (j < count and keys[j] == (old keys)[j])
      or (j > 0 and keys[j] == (old keys)[j - 1])
  }

  claim every j in 0..count { keys[j] == (old keys)[j] or keys[j + 1] == (old keys)[j] }
  claim any j in 0..=count { keys[j] == key }

  var at = count
  while at > 0 and keys[at - 1] > key {
    keys[at] = keys[at - 1]
    at -= 1
  }

  keys[at] = key
}
