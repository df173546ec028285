// What a run came to, whichever simulator made it.
import ../network/attempt { Attempt }
import ../network/scenario { Scenario }
import ../network/signals { Span }
import ./counts { Counts }

// The queue says what was offered, and the attempts say what became of it, so this `where` checks
// one against the other.
pub data Outcome {
  offered: i128,
  waiting: i128,
  counts: Counts,
  longest_stall: Span,
  left_out: Counts = Counts {},  // the warm-up's, which aren't in `offered` or `counts`
} where offered == waiting + counts.delivered + counts.abandoned + counts.lost

// Says whether a row of these figures has frames offered and none delivered.
spec fn Outcome.shows_no_delivery(self) -> Bool { @offered > 0 and @counts.delivered == 0 }

// Says whether it would with the warm-up's frames put back.
spec fn Outcome.whole_run_has_no_delivery(self) -> Bool {
  @offered + @left_out.delivered + @left_out.abandoned + @left_out.lost > 0
    and @counts.delivered + @left_out.delivered == 0
}

// Rule 8: says whether the station has to be named as having nothing delivered.
pub spec fn Outcome.must_be_named(self) -> Bool {
  @shows_no_delivery() or @whole_run_has_no_delivery()
}

// Takes a warm-up's counts out of a whole run's outcome.
pub fn Outcome.without(self, early: Counts) -> Outcome {
  require @left_out == Counts {}
  claim result.longest_stall == @longest_stall and result.waiting == @waiting

  // Rule 8. Neither what's left nor the whole run can hide a station.
  claim result.has_nothing_delivered() == (result.shows_no_delivery() or @shows_no_delivery())
  claim if early == Counts {} { result == self }

  Outcome {
    ..self,
    offered: @offered - early.delivered - early.abandoned - early.lost,
    counts: Counts {
      delivered: @counts.delivered - early.delivered,
      abandoned: @counts.abandoned - early.abandoned,
      lost: @counts.lost - early.lost,
      in_flight: @counts.in_flight,
      crossed: @counts.crossed - early.crossed,
      collisions: @counts.collisions - early.collisions,
      delivered_bits: @counts.delivered_bits - early.delivered_bits,
      total_delay: @counts.total_delay - early.total_delay,
    },
    left_out: early,
  }
}

pub fn Outcome.is_starved(self, scenario: Scenario) -> Bool {
  @longest_stall >= scenario.starvation
}

// Says whether that was so after the warm-up, or else over the whole run (rule 8).
pub fn Outcome.has_nothing_delivered(self) -> Bool {
  left_early = @left_out.delivered + @left_out.abandoned + @left_out.lost
  (@offered > 0 and @counts.delivered == 0)
    or (@offered + left_early > 0 and @counts.delivered + @left_out.delivered == 0)
}

pub data Results {
  outcomes: List<Outcome>,  // one for each station
  first_loss: Attempt?,     // of those that aren't left out
}
