// The figures for several stations together, from one run or from many.
import ../network/signals { Span }
import ./outcome { Outcome }

pub type Totals {
  pub readonly offered: i128 = 0,
  pub readonly delivered: i128 = 0,
  pub readonly abandoned: i128 = 0,
  pub readonly lost: i128 = 0,
  pub readonly waiting: i128 = 0,
  pub readonly collisions: i128 = 0,
  pub readonly crossed: i128 = 0,  // These are among the delivered.
  pub readonly delivered_bits: i128 = 0,
  pub readonly total_delay: i128 = 0,
  pub readonly longest_stall: Span = 0,
}
  // Rule 3.
  claim @offered == @delivered + @abandoned + @lost + @waiting

pub fn Totals.of(outcomes: [Outcome]) -> Totals {
  var totals = Totals {}
  totals.add(outcomes)
  totals
}

pub fn Totals.add(edit self, outcomes: [Outcome]) {
  claim @offered == old @offered + outcomes.sum(each => each.offered)
  claim @delivered == old @delivered + outcomes.sum(each => each.counts.delivered)
  claim @abandoned == old @abandoned + outcomes.sum(each => each.counts.abandoned)
  claim @lost == old @lost + outcomes.sum(each => each.counts.lost)
  claim @waiting == old @waiting + outcomes.sum(each => each.waiting)
  claim @collisions == old @collisions + outcomes.sum(each => each.counts.collisions)

  for outcome in outcomes {
    @offered += outcome.offered
    @delivered += outcome.counts.delivered
    @abandoned += outcome.counts.abandoned
    @lost += outcome.counts.lost
    @waiting += outcome.waiting
    @collisions += outcome.counts.collisions
    @crossed += outcome.counts.crossed
    @delivered_bits += outcome.counts.delivered_bits
    @total_delay += outcome.counts.total_delay
    @longest_stall = max(@longest_stall, outcome.longest_stall)
  }
}

pub fn Totals.undetected(self) -> i128 { @lost + @crossed }

// Returns the columns from Offered to Collisions, which every table has in this order.
pub fn Totals.count_cells(self) -> List<Text> {
  [@offered, @delivered, @abandoned, @lost, @waiting, @collisions].map(count => "{count}")
}
