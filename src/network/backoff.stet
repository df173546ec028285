// Truncated binary exponential backoff, as in Ethernet.
import random
import ./signals { Length, Span, max_span }
import ./traffic { Count }

// 2^60 slots would be longer than a Span, even if each were a picosecond.
pub type Doublings = Int where 0 <= it < 60

pub data Backoff { slot: Length, max_doublings: Doublings, max_attempts: Count }
  where can_wait(slot, max_doublings)

// Says whether the longest wait is a Span.
pub fn can_wait(slot: Length, max_doublings: Doublings) -> Bool {
  i128(slot) * ((1 << max_doublings) - 1) <= max_span
}

// Returns how long to wait after a frame's latest collision, or none if it's time to abandon it.
pub inline fn Backoff.wait(self, collisions: Count, edit rng: random.Rng) -> Span? {
  claim (result is none) == (collisions >= @max_attempts)
  claim if result is some(wait) {
    wait % @slot == 0 and wait / @slot < 1 << min(collisions, @max_doublings)
  }

  if collisions >= @max_attempts { return none }

  // This is `rng.below` for a power of two, without its multiplication or its test for bias.
  Int((rng.next() >> 1) >> (63 - min(collisions, @max_doublings))) * @slot
}
