// The signals that a contest decides on, and why they're one another's rivals. Nothing here runs.
import ../network/signals { Signal }
import ./contest { Contest, Verdict }
import ./group { Rules, unheard }
import ./history_proofs { are_rivals, leave_no_lull }

// Says whether `fresh` has just the signals that the first `count` contenders send.
pub spec fn are_sent<n>(contest: Contest<n>, count: Int, fresh: [Signal]) -> Bool {
  (every signal in fresh {
    any index in 0..count { contest.sends(index, signal) }
  })
    and every index in 0..count {
      not contest.starts(index) or any signal in fresh { contest.sends(index, signal) }
    }
}

pub spec fn signals_of<n>(
  contest: Contest<n>,
  count: Int,
  spreading: [Signal],
  rules: Rules,
  upto: Int,
) -> [Signal] {
  opaque

  require 0 <= upto <= count <= n
  require every index in 0..count { contest.is_timed(index, count, spreading, rules) }
  claim are_sent(contest, upto, result) and result.size <= upto

  if upto == 0 { return [] }
  index = upto - 1
  sooner = signals_of(contest, count, spreading, rules, index)
  if not contest.starts(index) { return sooner }
  start = contest.start[index]
  signal = Signal {
    sender: contest.id[index],
    place: contest.place[index],
    start,
    frame_stop: start + min(contest.first_edge[index], contest.length[index]),
    end: contest.end[index],
  }

  prove (sooner + [signal]).has(signal) and contest.sends(index, signal)
  sooner + [signal]
}

// A contest also counts the edges of rivals that won't start. But a first edge is never one of
// those, as the signal that stops such a rival gets there sooner.
proof fn first_edge_is_sent<n>(
  contest: Contest<n>,
  count: Int,
  spreading: [Signal],
  rules: Rules,
  index: Int,
  other: Int,
) {
  require 0 <= index < count <= n and 0 <= other < count
  require every each in 0..count { contest.is_timed(each, count, spreading, rules) }
  require contest.start[index] <= rules.duration
  require contest.first_edge[index] == contest.edge(index, other) < unheard
  claim contest.starts(other)
}

pub proof fn contest_makes_rivals<n>(
  contest: Contest<n>,
  count: Int,
  verdict: Verdict,
  spreading: [Signal],
  rules: Rules,
  fresh: [Signal],
) {
  require contest.is_decided(count, verdict, spreading, rules) and 0 <= count <= n
  require are_sent(contest, count, fresh)
  require every j in 0..count {
    every i in 0..j { contest.id[i] != contest.id[j] }
  }

  claim are_rivals(fresh, spreading, rules.jam)
  claim verdict.has_lull or leave_no_lull(fresh, spreading, rules.gap)

  // A contender that gives way has heard one that doesn't.
  claim every index in 0..count {
    contest.starts(index)
      or contest.start[index] > rules.duration
      or any signal in fresh { signal.reaches(contest.place[index]) < contest.start[index] }
  }

  prove every index in 0..count { contest.is_timed(index, count, spreading, rules) }

  // Every jam, and every giving way, is caused by a signal that's really sent.
  prove every index in 0..count {
    every other in 0..count {
      if contest.start[index] <= rules.duration
          and contest.first_edge[index] == contest.edge(index, other) < unheard {
        contest.starts(other)
      }
    }
  } by {
    first_edge_is_sent(contest, count, spreading, rules, index, other)
  }

  prove every index in 0..count {
    every other in 0..count {
      if contest.starts(index) and contest.starts(other) and index != other {
        contest.first_edge[index] <= contest.edge(index, other) < unheard
          and contest.id[index] != contest.id[other]
      }
    }
  }
}

// A contender that starts and hears no edge has the cable to itself.
pub proof fn unheard_is_alone<n>(
  contest: Contest<n>,
  count: Int,
  verdict: Verdict,
  spreading: [Signal],
  rules: Rules,
  index: Int,
) {
  require contest.is_decided(count, verdict, spreading, rules)
  require 0 <= index < count <= n and contest.first_edge[index] == unheard
  claim not verdict.has_lull
  claim every other in 0..count { other == index or not contest.starts(other) }
  claim every signal in spreading { signal.reaches(contest.place[index]) < contest.start[index] }
}
