// After a round, finds the signals that no later one can meet, and counts their frames.
part of rounds

// After a round with a lull, keeps just the signals that the next station to start may not have
// heard.
inline fn Run.settle_some<n, has_warmup, w>(edit self, groups: Size, fresh: ProofOnly<[Signal]>) {
  proved require @lineup.taken.is_empty()
    and @is_tracked()
    and are_sent(@contest, groups * w, fresh)
  proved require @history.is_summed_up(@wake, @spreading + fresh) and @history.awaits_one_of(fresh)
  proved require are_intact(@received, @history.sent)
    and every each in @received { @wake.covers(each.frame, @rules.gap) }
  proved require every attempt in @unsettled {
    (@spreading + fresh).has(attempt.signal)
      and @history.sent.has(attempt.signal)
      and attempt.fate is not :delivered
      and (not arrives(attempt) or spare(@history.sent, @scenario, attempt))
  }

  claim @history.is_summed_up(@wake, @spreading) and @has_judged()

  next = @next_wake<w>(groups, fresh)
  @sort_out<w>(groups, next, fresh)
  proof history_proofs.sorting_out_is_safe(
    @history,
    next,
    old @wake,
    old @spreading + fresh,
    @wake,
    @spreading,
  )
  if not @unsettled.is_empty() { @settle(next) }
}

// Returns a wake that the next station to start will have waited for.
inline fn Run.next_wake<n, has_warmup, w>(self, groups: Size, fresh: ProofOnly<[Signal]>) -> Wake {
  proved require @lineup.taken.is_empty()
    and @is_tracked()
    and are_sent(@contest, groups * w, fresh)
  proved require @history.awaits_one_of(fresh)
  claim @history.awaits(result)

  var next = @contest.first_wake<w>(groups, @rules.gap)

  // Nobody starts before being ready, either.
  floor = @lineup.floor().clamp(0, @rules.duration)
  next.add(Wake { rightward: floor - @right_end, leftward: floor + @left_end })
  next
}

// Moves the signals that `next` follows to the wake, and keeps the others as spreading.
inline fn Run.sort_out<n, has_warmup, w>(
  edit self,
  groups: Size,
  next: Wake,
  fresh: ProofOnly<[Signal]>,
) {
  proved require are_sent(@contest, groups * w, fresh)
  claim are_sorted_out(next, old @wake, old @spreading + fresh, @wake, @spreading, @rules.gap)

  sort_out_earlier(next, @rules.gap, edit @wake, edit @spreading)
  @contest.sort_out<w>(groups, @rules.gap, next, edit @wake, edit @spreading)
}

inline fn sort_out_earlier(next: Wake, gap: Span, edit wake: Wake, edit spreading: List<Signal>) {
  claim are_sorted_out(next, old wake, old spreading, wake, spreading, gap)

  var kept = 0
  for index in 0..spreading.size {
    invariant 0 <= kept <= index and spreading.size == (old spreading).size
    invariant every later in index..spreading.size { spreading[later] == (old spreading)[later] }

    signal = spreading[index]
    if next.follows(signal.place, signal.start) {
      wake.add(Wake.of(signal.place, signal.end + gap))
    } else {
      spreading[kept] = signal
      kept += 1
    }
  }

  spreading.truncate(kept)
}

inline fn Run.settle_all(edit self) {
  claim has_settled(@scenario, last_wake, old @unsettled, @unsettled, old @received, @received)
  claim @unsettled.is_empty()

  if not @unsettled.is_empty() { @settle(last_wake) }
}

// Counts the frames whose signals `next` follows, as no later signal can meet those.
fn Run.settle(edit self, next: Wake) {
  claim has_settled(@scenario, next, old @unsettled, @unsettled, old @received, @received)

  var open = 0
  for index in 0..@unsettled.size {
    invariant 0 <= open <= index and @unsettled.size == (old @unsettled).size
    invariant every later in index..@unsettled.size { @unsettled[later] == (old @unsettled)[later] }

    attempt = @unsettled[index]
    if next.follows(attempt.signal.place, attempt.signal.start) {
      @count(attempt)
    } else {
      @unsettled[open] = attempt
      open += 1
    }
  }

  @unsettled.truncate(open)
}

fn Run.count(edit self, attempt: Attempt) {
  claim @received
    == if arrives(attempt) {
      old @received + [reception(@scenario, attempt)]
    } else {
      old @received
    }

  @stations[attempt.signal.sender].tally.add(attempt, @scenario)
  @early.add(attempt, @scenario)
  first_loss.note(edit @first_loss, attempt, @early, @scenario)
  @received = proof_only(
    if arrives(attempt) { @received + [reception(@scenario, attempt)] } else { @received }
  )
}
