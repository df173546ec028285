// A fixed number of timers, in a tournament tree. Unlike in a heap, a timer can be moved either
// way without a search, and the path that it takes doesn't depend on any comparison.

// When a timer that's switched off is due.
pub const off = Int.max_value()

pub data Timer { due: Int, id: Size }

// The leaves are the second half of the nodes. Each node n before those, from 1 on, is a copy of
// the earlier of nodes 2n and 2n + 1.
pub type Timers { nodes: List<Timer> } where nodes.size >= 2

pub fn Timers.new(count: Size) -> Timers {
  var leaves = 1
  while leaves < count { leaves *= 2 }
  Timers { nodes: List.filled(2 * leaves, Timer { due: off, id: 0 }) }
}

// Returns the timer that's due first. A tie goes to the lowest id.
pub fn Timers.first(self) -> Timer { @nodes[1] }

pub fn Timers.set(edit self, id: Size, due: Int) {
  require due >= 0

  var node = @nodes.size / 2 + id, winner = Timer { due, id }
  @nodes[node] = winner
  while node > 1 {
    rival = @nodes[node ^ 1]

    // An odd node's rival is on its left, and so also wins a tie.
    winner = if rival.due - (node & 1) < winner.due { rival } else { winner }
    node >>= 1
    @nodes[node] = winner
  }
}
