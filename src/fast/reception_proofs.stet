// Why the frames that the fast simulator counts as delivered stay intact. Nothing here runs.
import ../network/laws { is_intact }
import ../network/signals { Place, Signal }
import ../network/wake { Wake }
import ./history_proofs { History }

// A frame that has been counted as delivered.
pub spec data Reception { frame: Signal, receiver: Place }

pub spec fn are_intact(received: [Reception], sent: [Signal]) -> Bool {
  every each in received {
    sent.has(each.frame) and is_intact(sent, each.frame, each.receiver)
  }
}

// Says whether `sent` goes on from `before` with signals that each meet no other.
pub spec fn go_on_alone(before: [Signal], sent: [Signal]) -> Bool {
  before.size <= sent.size
    and (every i in 0..before.size { sent[i] == before[i] })
    and every j in before.size..sent.size {
      every i in 0..j { not sent[i].meets(sent[j]) }
    }
}

// Returns `received` with each signal from `from` on.
pub spec fn with_frames(
  received: [Reception],
  sent: [Signal],
  from: Int,
  receiver: Place,
) -> [Reception] {
  opaque

  require 0 <= from <= sent.size
  claim every each in result {
    received.has(each) or any j in from..sent.size { each.frame == sent[j] }
  }

  received + sent[from..].map(frame => Reception { frame, receiver })
}

// Returns `received` with the signals that follow `before`, which go to each of `receivers` in
// turn.
pub spec fn with_burst(
  received: [Reception],
  before: [Signal],
  sent: [Signal],
  receivers: [Place],
) -> [Reception] {
  opaque

  require are_intact(received, before) and go_on_alone(before, sent) and not receivers.is_empty()
  claim are_intact(result, sent)

  added = range_list(before.size, sent.size).map(at => Reception {
    frame: sent[at],
    receiver: receivers[(at - before.size) % receivers.size],
  })

  prove every each in added {
    any at in before.size..sent.size { each.frame == sent[at] }
  }

  received + added
}

// No later signal meets one that has joined the wake.
pub proof fn wake_is_out_of_reach(past: History, wake: Wake, fresh: [Signal], later: History) {
  require past.awaits(wake) and past.leads_to(later, fresh)
  claim later.sent == past.sent + fresh
  claim every signal in fresh { signal.start >= wake.passes(signal.place) }
}

pub proof fn later_signals_spare(received: [Reception], sent: [Signal], fresh: [Signal]) {
  require are_intact(received, sent)
  require every each in received {
    every signal in fresh { signal.start >= each.frame.clears(signal.place, 0) }
  }

  claim are_intact(received, sent + fresh)
}
