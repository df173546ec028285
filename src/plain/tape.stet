// When some signals that are all going one way keep a place busy.
//
// They travel at one speed, so as in wake.stet, a time here is when an edge would pass place 0.
// Signals that overlap become one stretch, so a single search gets past a whole crowd's.
import sorted { SortedMap }

// A station is held back after `from`, and before `until`.
pub data Stretch { from: Int, until: Int }

// This is what comes after the last stretch.
pub const no_stretch = Stretch { from: Int.max_value(), until: Int.max_value() }

pub spec fn Stretch.holds_back(self, time: Int) -> Bool { @from < time < @until }

pub type Tape {
  stretches: SortedMap<Int, Int>,  // each one's `from`, under its `until`
  pub readonly past: Int,          // Nothing is asked about any time before this.
  pub readonly added: ProofOnly<List<Stretch>> = proof_only([]),
}
  // Two stretches can touch, which leaves an instant in which to start.
  claim @stretches.is_valid() and are_apart(@stretches)
  claim every entry in @stretches.entries() { is_made_of(entry.value, entry.key, @added) }
  claim every each in @added { each.until <= @past or is_on(each, @stretches) }

spec fn are_apart(stretches: SortedMap<Int, Int>) -> Bool {
  every a in stretches.entries() {
    every b in stretches.entries() { a.key >= b.key or a.key <= b.value }
  }
}

// Says whether a stretch begins with one of `added`, and those fill it.
spec fn is_made_of(from: Int, until: Int, added: [Stretch]) -> Bool {
  from < until
    and (any each in added { each.from == from and each.until <= until })
    and every time in from + 1..until { is_busy(added, time) }
}

pub spec fn is_busy(added: [Stretch], time: Int) -> Bool {
  any each in added { each.holds_back(time) }
}

spec fn is_on(part: Stretch, stretches: SortedMap<Int, Int>) -> Bool {
  any entry in stretches.entries() { entry.value <= part.from and part.until <= entry.key }
}

pub fn Tape.new(past: Int) -> Tape {
  claim result.past == past and result.added.is_empty()

  Tape { stretches: SortedMap.new(), past }
}

// Returns the first stretch that isn't over at `time`.
pub fn Tape.next(self, time: Int) -> Stretch {
  require time >= @past
  claim every each in @added { each.until <= time or result.from <= each.from }
  claim result == no_stretch
    or (result.until > time and is_made_of(result.from, result.until, @added))

  first_after(@stretches, time) else no_stretch
}

fn first_after(stretches: SortedMap<Int, Int>, time: Int) -> Stretch? {
  proved require stretches.is_valid()
  claim if result is some(first) {
    first.until > time
      and (any entry in stretches.entries() {
        entry.key == first.until and entry.value == first.from
      })
      and every entry in stretches.entries() { entry.key <= time or entry.key >= first.until }
  } else {
    every entry in stretches.entries() { entry.key <= time }
  }

  var later = stretches.iter().greater_than(time)
  entry = try later.next()
  Stretch { from: entry.value, until: entry.key }
}

pub fn Tape.add(edit self, stretch: Stretch) {
  require stretch.from < stretch.until
  claim @added == old @added + [stretch] and @past == old @past

  spec added = @added + [stretch]

  if stretch.until > @past { merge(edit @stretches, stretch, proof_only(added)) }
  @added = proof_only(added)
}

fn merge(edit stretches: SortedMap<Int, Int>, stretch: Stretch, added: ProofOnly<[Stretch]>) {
  proved require stretches.is_valid() and are_apart(stretches)
  proved require is_made_of(stretch.from, stretch.until, added)
  proved require every entry in stretches.entries() { is_made_of(entry.value, entry.key, added) }
  claim stretches.is_valid() and are_apart(stretches)
  claim every entry in stretches.entries() { is_made_of(entry.value, entry.key, added) }
  claim is_on(stretch, stretches)
  claim every entry in (old stretches).entries() {
    is_on(Stretch { from: entry.value, until: entry.key }, stretches)
  }

  var from = stretch.from, until = stretch.until
  while first_after(stretches, from) is some(other) and other.from < until {
    invariant stretches.is_valid() and are_apart(stretches)
    invariant from <= stretch.from and stretch.until <= until and is_made_of(from, until, added)
    invariant every entry in stretches.entries() { is_made_of(entry.value, entry.key, added) }
    invariant every entry in (old stretches).entries() {
      stretches.entries().has(entry) or (from <= entry.value and entry.key <= until)
    }

    (from, until) = (min(from, other.from), max(until, other.until))
    if until == other.until { break }  // It's replaced below.
    _ = stretches.remove(other.until)
  }

  _ = stretches.put(until, from)
}

// Notes that nothing more will be asked about any time before this.
pub fn Tape.pass(edit self, time: Int) {
  require time >= @past

  @past = time
}

// Drops the stretches that have passed.
pub fn Tape.tidy(edit self) {
  claim @added == old @added and @past == old @past

  @stretches.remove_range(Int.min_value(), @past)
}
