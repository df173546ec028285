// Finds the unsettled frames that another signal overlaps at their receiver.
part of rounds

// Tries the round's signals against every unsettled frame, and the earlier ones against its frames.
fn Run.find_garblers(edit self, count: Size, old_attempts: Size, fresh: ProofOnly<[Signal]>) {
  proved require are_sent(@contest, count, fresh)
  claim @unsettled.size == (old @unsettled).size and every i in 0..@unsettled.size {
    is_same_or_lost((old @unsettled)[i], @unsettled[i])
      and is_tried(@scenario, fresh, @spreading, i >= old_attempts, @unsettled[i])
  }

  for position in 0..@unsettled.size {
    invariant every i in position..@unsettled.size { @unsettled[i] == (old @unsettled)[i] }

    edit attempt = @unsettled[position]
    if attempt.fate is not :crossed | :lost(_) { continue }
    receiver = @scenario.place(@scenario.flows[attempt.frame.flow].receiver)
    prove receiver == receiver_of(@scenario, attempt.frame.flow)
    try_contest(edit attempt, @contest, count, receiver, fresh)
    if position >= old_attempts { try_spreading(edit attempt, @spreading, receiver) }
  }
}

inline fn try_contest<n>(
  edit attempt: Attempt,
  contest: Contest<n>,
  count: Size,
  receiver: Place,
  fresh: ProofOnly<[Signal]>,
) {
  proved require are_sent(contest, count, fresh)
  claim is_same_or_lost(old attempt, attempt)
  claim attempt.fate is :lost(_) or laws.is_intact(fresh, attempt.signal, receiver)

  for index in 0..count {
    invariant attempt.fate is :lost(_) or every other in fresh {
      other.sender == attempt.signal.sender
        or not attempt.signal.overlaps_at(other, receiver)
        or every done in 0..index { not contest.sends(done, other) }
    }

    if not contest.is_held_back(index) {
      note_overlap(edit attempt, contest.signal(index), receiver)
    }
  }
}

inline fn try_spreading(edit attempt: Attempt, spreading: [Signal], receiver: Place) {
  claim is_same_or_lost(old attempt, attempt)
  claim attempt.fate is :lost(_) or laws.is_intact(spreading, attempt.signal, receiver)

  for other in spreading { note_overlap(edit attempt, other, receiver) }
}

inline fn note_overlap(edit attempt: Attempt, other: Signal, receiver: Place) {
  if other.sender == attempt.signal.sender or not attempt.signal.overlaps_at(other, receiver) {
    return
  }

  attempt.fate =
    :lost(if attempt.fate is :lost(known) { min(known, other.sender) } else { other.sender })
}
