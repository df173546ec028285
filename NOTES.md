# Notes

## Open questions
None.

## Rules that must always hold
1. A station receives a frame only if no other signal overlapped it at that station's position.
2. No station starts while it hears a signal.
3. Every offered frame is counted exactly once: delivered, abandoned, silently lost or still waiting.
   The report leaves out just those that came and went during the warm-up, from Offered too.
4. A sender that hears another signal jams, and tries again after a random wait that grows.
5. If I'm told that my layout has no blind spot, no frame is ever silently lost on it.
6. The same scenario and seed give me the same report, with or without `--trace`.
7. A station that has had frames for `starvation` or longer in all, with none getting through in
   between, is named as starved, and no other station is.
8. A station whose row shows frames offered and none delivered is always named, even if they're all
   still waiting. So is one that was offered frames and had none delivered in the whole run, even if
   they all came and went during the warm-up. No other station is.
9. Each run in a sweep gives just what that scenario and seed give alone, whatever else is swept.
10. In every row of a sweep, offered equals delivered, abandoned, lost and waiting together, and a
    row with 0 blind spots has lost nothing.
11. A sweep never hides a station that was starved, or had nothing delivered, in even one run.
12. A warm-up never changes what the stations do: the trace's attempts are the same with it and without.
13. A scenario with no warm-up, or `warmup 0`, has nothing left out, and keeps its speed.
14. The same work doesn't take far longer on a slightly longer cable, in a slightly larger crowd, or
    with a second `send` from a `nonstop` station. README.md lists the kinds of run that stay slow.
15. `--csv` has written its header before the first run, and each run's whole line before the next.

## Other rules
- A station doesn't yet hear an edge that arrives at the very instant that it starts. It starts, and
  detects the collision at once.
- Frames that cross and still arrive are delivered, and are undetected collisions.
- A frame has one receiver. There's no broadcast.
- The cable's ends absorb signals, and signals don't fade, so its length only limits the positions.
- A station's own signal garbles a frame that's arriving for it, and it waits a gap after its own too.
- A sender jams as soon as an edge reaches it, unless its frame's last bit has already gone.
- A backoff counts from the end of the jam, and keeps running while the cable is busy.
- A station sends its frames in the order they were offered, and a tie goes to the earlier `send` line.
- Queues have no limit, and a lost or abandoned frame is never sent again.
- A frame that's due exactly when the run ends isn't offered. One whose last bit arrives then counts.
- A `poisson` flow's first frame comes a random wait after its `at`, and any other flow's comes at it.
- A delivered frame is an undetected collision even if the signal that it crosses only meets it after
  the run ends.
- Each `poisson` offer is drawn, however long the queue, so backoff settings never change what a
  `poisson` flow offers, or when.
- A frame that's being sent or on its way when the run ends counts as getting through for the stall,
  though it isn't delivered.
- If a station is jamming when the run ends, that collision counts, its stall goes on, and its frame
  is waiting, even on its last attempt.
- A frame that's arriving as the warm-up ends counts with all of its bits, so if little time is left,
  throughput can be over 100%.
- A collision that's heard during the warm-up is left out even if its jam or its frame outlasts it. So
  a row can have an abandoned frame and 0 collisions.
- If several stations garble a frame, the report names the one that's listed first.
- A station with no `send` line can't cause a blind spot.
- Each station's position is rounded to the nearest picosecond of travel, and each time to send is
  rounded up to one.
- Throughput can be over 100% on a long cable, where frames cross and still arrive.
- A percentage's seventh decimal is a mistake even if it's 0, and so is any position over 100%, even
  one that would round down onto the cable.
- A value can be any word, such as a station's name or `nonstop`. It's put in once, so a value that
  looks like `$NAME` stays as written. A value that's listed twice makes two points.
- A `$NAME` in a comment, in a `vary` line or as a line's first word doesn't count as a use.
- A mistake in the `vary` lines names no point. Any other names the first point that has it, even if
  they all do.
- `--trace` with `--csv` or several `--runs` is refused before the scenario is read. With several
  points, a mistake in the scenario is reported first.
- A NAME has no meaning of its own, so `vary seed` sets no seed, and gives `--csv` two such columns.
- `--csv` converts a value by how it reads, wherever it's used, so a station named `5km` is 5000 in
  its varied column. The last two columns keep the name.
