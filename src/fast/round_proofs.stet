// What's true of a Run between its rounds, and why a contest makes a round. Nothing here runs.
part of rounds

// Says whether the history is this run's, and keeps the laws.
spec fn Run.is_tracked(self) -> Bool {
  @history.scenario == @scenario and @history.ready == @lineup.ready[..] and @history.is_sound()
}

// Says whether the wakes and the spreading signals stand for all that were sent.
spec fn Run.knows_cable(self) -> Bool {
  @is_tracked()
    and @history.is_summed_up(@wake, @spreading)
    and is_whole(@whole_wake, @history.sent, @rules.gap)
}

spec fn Run.is_between_rounds(self) -> Bool {
  @lineup.taken.is_empty() and @knows_cable() and @has_judged()
}

// The same, where no signal is spreading and `whole_wake` isn't kept up.
spec fn Run.is_calm(self) -> Bool {
  @lineup.taken.is_empty()
    and @is_tracked()
    and @history.is_calm(@wake)
    and @unsettled.is_empty()
    and are_intact(@received, @history.sent)
}

// Says whether a contender is the station that was taken from the lineup at that index.
spec fn Run.has_entered(self, index: Int) -> Bool {
  0 <= index < min(n, @lineup.taken.size)
    and @contest.id[index] == @lineup.taken[index] < n
    and @contest.place[index] == @stations[@contest.id[index]].place
    and @contest.length[index] == @stations[@contest.id[index]].queue.length
}

// Says whether the contest is among the stations that were taken from the lineup, and is decided.
spec fn Run.has_contest(self, count: Int, verdict: Verdict) -> Bool {
  @lineup.taken.size == count
    and @contest.is_decided(count, verdict, @spreading, @rules)
    and every index in 0..count {
      @has_entered(index)
        and is_first_chance(
          @contest.start[index],
          @lineup.ready[@contest.id[index]],
          @contest.place[index],
          @wake,
          @spreading,
          @rules,
        )
    }
}

// Returns a time by which every station has heard this one, or one that stopped it.
spec fn Run.heard_by(self, id: Int) -> Int {
  require 0 <= id < n

  max(@lineup.ready[id], @whole_wake.passes(@stations[id].place)) + @stations[id].reach
}

// Says whether the stations that are still in the lineup will all hear one that was taken from it.
spec fn Run.has_left_nobody_out(self) -> Bool {
  any leader in 0..n {
    @lineup.taken.has(leader)
      and @lineup.ready[leader] < never_time
      and @lineup.has_taken_all_by(@heard_by(leader))
  }
}

// Says whether the first `count` contenders have been given their next times, and no other has.
spec fn are_put_back<n>(contest: Contest<n>, count: Int, before: [Start], ready: [Start]) -> Bool {
  0 <= count <= n
    and ready.size == before.size
    and (every id in 0..ready.size {
      ready[id] == before[id] or any index in 0..count { contest.id[index] == id }
    })
    and every index in 0..count {
      contest.id[index] < ready.size
        and if contest.starts(index) {
          ready[contest.id[index]] > contest.start[index]
        } else {
          ready[contest.id[index]] == contest.start[index]
        }
    }
}

// The whole wake is clear of every signal, so a leader starts by then, or has given way to another.
proof fn others_hear_the_leader<n, has_warmup>(
  run: Run<n, has_warmup>,
  count: Size,
  verdict: Verdict,
  fresh: [Signal],
  index: Size,
) {
  require run.knows_cable() and run.has_contest(count, verdict) and index < count <= n
  require run.lineup.ready[run.contest.id[index]] < never_time
  require run.lineup.has_taken_all_by(run.heard_by(run.contest.id[index]))
  require run.contest.start[index] > run.rules.duration or any signal in fresh {
    signal.reaches(run.contest.place[index]) <= run.contest.start[index]
  }

  claim every id in 0..n {
    run.lineup.taken.has(id) or run.lineup.ready[id] > run.rules.duration or any signal in fresh {
      signal.reaches(run.stations[id].place) < run.lineup.ready[id]
    }
  }

  leader = run.contest.id[index]
  place = run.stations[leader].place
  latest = max(run.lineup.ready[leader], run.whole_wake.passes(place))
  prove group.is_clear(place, latest, run.wake, run.spreading, run.rules.gap)
}

proof fn contest_is_a_round<n, has_warmup>(
  run: Run<n, has_warmup>,
  count: Size,
  verdict: Verdict,
  fresh: [Signal],
  ready: [Start],
) {
  require run.knows_cable() and run.has_contest(count, verdict) and run.has_left_nobody_out()
  require are_sent(run.contest, count, fresh)
  require are_put_back(run.contest, count, run.lineup.ready, ready)
  claim run.history.is_round(run.wake, run.spreading, fresh, ready)
  claim verdict.has_lull or history_proofs.leave_no_lull(fresh, run.spreading, run.rules.gap)

  past = run.history
  prove every index in 0..count {
    run.has_entered(index) and run.contest.id[index] == run.lineup.taken[index]
  }

  rival_proofs.contest_makes_rivals(run.contest, count, verdict, run.spreading, run.rules, fresh)

  prove every index in 0..count {
    leader = run.contest.id[index]
    if run.lineup.ready[leader] < never_time and run.lineup.has_taken_all_by(run.heard_by(leader)) {
      every id in 0..n {
        run.lineup.taken.has(id)
          or run.lineup.ready[id] > run.rules.duration
          or any signal in fresh {
            signal.reaches(run.stations[id].place) < run.lineup.ready[id]
          }
      }
    }
  } by {
    others_hear_the_leader(run, count, verdict, fresh, index)
  }

  prove every index in 0..count {
    id = run.contest.id[index]
    ready[id] > run.rules.duration
      or any signal in fresh { signal.reaches(past.place(id)) < ready[id] }
  }

  prove every id in 0..n {
    ready[id] > run.rules.duration
      or any signal in fresh { signal.reaches(past.place(id)) < ready[id] }
  }

  prove every id in 0..n {
    ready[id] == past.ready[id]
      or is_first_chance(
        ready[id],
        past.ready[id],
        past.place(id),
        run.wake,
        run.spreading,
        past.rules(),
      )
      or any signal in fresh { signal.sender == id }
  }
}

proof fn wake_stays_whole<n>(
  contest: Contest<n>,
  count: Size,
  fresh: [Signal],
  sent: [Signal],
  before: Wake,
  added: Wake,
  whole: Wake,
  gap: Span,
) {
  require is_whole(before, sent, gap) and contest.has_wake(count, added, gap)
  require are_sent(contest, count, fresh)
  require whole.rightward == max(before.rightward, added.rightward)
  require whole.leftward == max(before.leftward, added.leftward)
  claim is_whole(whole, sent + fresh, gap)
}

spec fn arrives(attempt: Attempt) -> Bool { attempt.fate is :delivered | :crossed }

spec fn receiver_of(scenario: Scenario, flow: Int) -> Place {
  opaque
  if 0 <= flow < scenario.flows.size {
    scenario.place_or_zero(scenario.flows[flow].receiver)
  } else {
    0
  }
}

spec fn reception(scenario: Scenario, attempt: Attempt) -> Reception {
  Reception { frame: attempt.signal, receiver: receiver_of(scenario, attempt.frame.flow) }
}

spec fn spare(sent: [Signal], scenario: Scenario, attempt: Attempt) -> Bool {
  laws.is_intact(sent, attempt.signal, receiver_of(scenario, attempt.frame.flow))
}

// Says whether the counted frames are intact and out of reach, and the unsettled ones' fates are
// right so far.
spec fn Run.has_judged(self) -> Bool {
  are_intact(@received, @history.sent)
    and (every each in @received { @wake.covers(each.frame, @rules.gap) })
    and every attempt in @unsettled {
      @spreading.has(attempt.signal)
        and attempt.fate is not :delivered
        and (not arrives(attempt) or spare(@history.sent, @scenario, attempt))
    }
}

// Says whether a round has only added its own signals to the attempts and the receptions, apart
// from settling earlier attempts if it has a lone sender.
spec fn has_noted(
  scenario: Scenario,
  fresh: [Signal],
  is_lone: Bool,
  attempts: [Attempt],
  unsettled: [Attempt],
  counted: [Reception],
  received: [Reception],
) -> Bool {
  if is_lone {
    (every attempt in unsettled { attempts.has(attempt) or fresh.has(attempt.signal) })
      and every each in received {
        counted.has(each)
          or fresh.has(each.frame)
          or any attempt in attempts { arrives(attempt) and each == reception(scenario, attempt) }
      }
  } else {
    received == counted and attempts.size <= unsettled.size and every i in 0..unsettled.size {
      if i < attempts.size {
        unsettled[i] == attempts[i]
      } else {
        fresh.has(unsettled[i].signal) and unsettled[i].fate is not :delivered
      }
    }
  }
}

// Says whether `attempt` is `before`, or else has turned out to be lost.
spec fn is_same_or_lost(before: Attempt, attempt: Attempt) -> Bool {
  attempt.signal == before.signal
    and attempt.frame == before.frame
    and (attempt.fate == before.fate or attempt.fate is :lost(_))
}

// Says whether an attempt has been tried against the new signals, and if it's new, the earlier
// ones.
spec fn is_tried(
  scenario: Scenario,
  fresh: [Signal],
  spreading: [Signal],
  is_new: Bool,
  attempt: Attempt,
) -> Bool {
  attempt.fate is not :crossed
    or (spare(fresh, scenario, attempt) and (not is_new or spare(spreading, scenario, attempt)))
}

proof fn round_is_judged<n, has_warmup>(
  run: Run<n, has_warmup>,
  fresh: [Signal],
  is_lone: Bool,
  noted: [Attempt],
  tried: [Attempt],
  received: [Reception],
) {
  require run.has_judged()
    and run.history.is_summed_up(run.wake, run.spreading)
    and run.history.scenario == run.scenario
  require every signal in fresh { signal.start >= run.wake.passes(signal.place) }
  require not is_lone or every signal in fresh {
    (every other in fresh { other.sender == signal.sender })
      and every other in run.spreading { signal.start >= other.clears(signal.place, 0) }
  }

  require has_noted(run.scenario, fresh, is_lone, run.unsettled, noted, run.received, received)
  require tried.size == noted.size and every i in 0..tried.size {
    is_same_or_lost(noted[i], tried[i])
      and is_tried(run.scenario, fresh, run.spreading, i >= run.unsettled.size, tried[i])
  }

  claim are_intact(received, run.history.sent + fresh)
  claim every attempt in tried {
    (run.spreading + fresh).has(attempt.signal)
      and (run.history.sent + fresh).has(attempt.signal)
      and (is_lone or attempt.fate is not :delivered)
      and (not arrives(attempt) or spare(run.history.sent + fresh, run.scenario, attempt))
  }
}

proof fn lone_sender_follows_all<n, has_warmup>(
  run: Run<n, has_warmup>,
  count: Size,
  verdict: Verdict,
  fresh: [Signal],
  index: Size,
) {
  require run.has_contest(count, verdict) and are_sent(run.contest, count, fresh)
  require index < count <= n and run.contest.first_edge[index] == group.unheard
  claim not verdict.has_lull
  claim every signal in fresh {
    signal.sender == run.contest.id[index]
      and every other in run.spreading { signal.start >= other.clears(signal.place, 0) }
  }

  rival_proofs.unheard_is_alone(run.contest, count, verdict, run.spreading, run.rules, index)
}

// Says whether just the attempts whose signals `next` follows have been settled.
spec fn has_settled(
  scenario: Scenario,
  next: Wake,
  attempts: [Attempt],
  unsettled: [Attempt],
  counted: [Reception],
  received: [Reception],
) -> Bool {
  (every attempt in unsettled {
    attempts.has(attempt) and not next.follows(attempt.signal.place, attempt.signal.start)
  })
    and every each in received {
      counted.has(each) or any attempt in attempts {
        arrives(attempt)
          and next.follows(attempt.signal.place, attempt.signal.start)
          and each == reception(scenario, attempt)
      }
    }
}
