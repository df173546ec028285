// A fixed number of timers, in a tournament tree. Unlike in a heap, a timer can be moved either
// way without a search, and the path that it takes doesn't depend on any comparison.

// When a timer that's switched off is due.
pub const off = Int.max_value()

pub data Timer { due: Int, id: Size }

// The leaves are the second half of the nodes. Each node n before those, from 1 on, is a copy of
// the earlier of nodes 2n and 2n + 1.
pub type Timers { nodes: List<Timer> } where nodes.size >= 2
  claim @nodes.size % 2 == 0
  claim every node in 1..@nodes.size / 2 { has_winner(@nodes, node) }
  claim every node in @nodes.size / 2..@nodes.size {
    @nodes[node].due == off or @nodes[node].id == node - @nodes.size / 2
  }

spec fn has_winner(nodes: [Timer], node: Int) -> Bool {
  0 <= node
    and 2 * node + 1 < nodes.size
    and (nodes[node] == nodes[2 * node] or nodes[node] == nodes[2 * node + 1])
    and nodes[node].due <= min(nodes[2 * node].due, nodes[2 * node + 1].due)
}

pub spec fn Timers.due(self, id: Int) -> Int {
  if 0 <= id < @nodes.size / 2 { @nodes[@nodes.size / 2 + id].due } else { off }
}

pub fn Timers.new(count: Size) -> Timers {
  claim every id: Size { result.due(id) == off }

  var leaves = 1
  while leaves < count { leaves *= 2 }
  Timers { nodes: List.filled(2 * leaves, Timer { due: off, id: 0 }) }
}

// Returns the timer that's due first. A tie goes to the lowest id.
pub fn Timers.first(self) -> Timer {
  claim every id: Size { result.due <= @due(id) }
  claim result.due == off or result.due == @due(result.id)

  prove every node in 1..@nodes.size { @nodes[1].due <= @nodes[node].due } by {
    root_is_soonest(self, node)
  }

  proof comes_from_a_leaf(self, 1)
  @nodes[1]
}

// Returns when the first of the other timers is due.
pub fn Timers.first_except(self, id: Size) -> Int {
  require id < @nodes.size / 2
  claim every other: Size { other == id or result <= @due(other) }

  var node = @nodes.size / 2 + id, due = off
  while node > 1 {
    invariant every leaf in @nodes.size / 2..@nodes.size {
      leaf == @nodes.size / 2 + id or not is_under(leaf, node) or due <= @nodes[leaf].due
    }

    prove every leaf in @nodes.size / 2..@nodes.size {
      not is_under(leaf, node / 2)
        or is_under(leaf, node)
        or @nodes[node ^ 1].due <= @nodes[leaf].due
    } by {
      rival_covers_the_rest(self, leaf, node, node ^ 1)
    }

    due = min(due, @nodes[node ^ 1].due)
    node >>= 1
  }

  due
}

// Says whether `node` is `top`, or is somewhere below it.
spec fn is_under(node: Int, top: Int) -> Bool {
  claim if node >= 1 and top == 1 { result }

  node == top or (node > max(top, 1) and is_under(node / 2, top))
}

// Whatever is below a node's parent, and not below that node, is no sooner than the node's rival.
proof fn rival_covers_the_rest(timers: Timers, below: Int, node: Int, rival: Int) {
  require 2 <= node < timers.nodes.size and below < timers.nodes.size
  require rival == if node % 2 == 0 { node + 1 } else { node - 1 }
  claim if below != node / 2 and is_under(below, node / 2) and not is_under(below, node) {
    timers.nodes[rival].due <= timers.nodes[below].due
  }

  if below > 1 { rival_covers_the_rest(timers, below / 2, node, rival) }
}

proof fn root_is_soonest(timers: Timers, node: Int) {
  require 1 <= node < timers.nodes.size
  claim timers.nodes[1].due <= timers.nodes[node].due

  if node > 1 { root_is_soonest(timers, node / 2) }
}

proof fn comes_from_a_leaf(timers: Timers, node: Int) {
  require 1 <= node < timers.nodes.size
  claim timers.nodes[node].due == off or timers.nodes[node].due == timers.due(timers.nodes[node].id)
  decreases timers.nodes.size - node

  if node < timers.nodes.size / 2 {
    comes_from_a_leaf(timers, 2 * node)
    comes_from_a_leaf(timers, 2 * node + 1)
  }
}

pub fn Timers.set(edit self, id: Size, due: Int) {
  require due >= 0
  claim every other: Size {
    @due(other) == if other == id { due } else { (old self).due(other) }
  }

  var node = @nodes.size / 2 + id, winner = Timer { due, id }
  @nodes[node] = winner
  while node > 1 {
    invariant 1 <= node < @nodes.size and @nodes[node] == winner
    invariant every other in 1..@nodes.size / 2 { other == node / 2 or has_winner(@nodes, other) }

    prove node ^ 1 == if node % 2 == 0 { node + 1 } else { node - 1 }
    rival = @nodes[node ^ 1]

    // An odd node's rival is on its left, and so also wins a tie.
    winner = if rival.due - (node & 1) < winner.due { rival } else { winner }
    node >>= 1
    @nodes[node] = winner
  }
}
