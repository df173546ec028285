# Notes

## Open questions
None.

## Rules that must always hold
1. A station receives a frame only if no other signal overlapped it at that station's position.
2. No station starts while it hears a signal.
3. Every offered frame is counted exactly once: delivered, abandoned, silently lost or still waiting.
   So in every row of a report or a sweep, those four add up to Offered. Just the frames that arrived or
   were abandoned during the warm-up are left out, from Offered too.
4. A sender jams as soon as another signal reaches it, unless its frame's last bit has already left.
   It tries again after a random wait that grows.
5. If a report or a sweep's row shows no blind spot, no frame is ever silently lost on that layout.
6. The same scenario and seed give the same results, with or without `--trace`, and alone or in any
   sweep.
7. A station that has had frames for `starvation` or longer in all, with none getting through in
   between, is named as starved, and no other station is. In a sweep, one such run is enough.
8. A station whose row shows frames offered and none delivered is always named, even if they're all
   still waiting. So is one that was offered frames and had none delivered in the whole run, even if
   the warm-up leaves them all out. No other station is. In a sweep, one such run is enough.
9. A warm-up never changes what the stations do: the trace's attempts are the same with it and without.
10. The same work doesn't take far longer on a slightly longer cable, in a slightly larger crowd, or
    with a second `send` from a `nonstop` station. README.md lists the kinds of run that stay slow.
11. `--csv` has written its header before the first run, and each run's whole line before the next.

## Other rules

### The cable and its stations
- A frame has one receiver. There's no broadcast.
- The cable's ends absorb signals, and signals don't fade, so its length only limits the positions.
- Each station's position is rounded to the nearest picosecond of travel, and each time to send is
  rounded up to one.
- A station's own signal garbles a frame that's arriving for it, and it waits a gap after its own too.
- A backoff counts from the end of the jam, and keeps running while the cable is busy.
- A station sends its frames in the order they were offered, and a tie goes to the earlier `send` line.
- Queues have no limit, and a lost or abandoned frame is never sent again.
- A `poisson` flow's first frame comes a random wait after its `at`, and any other flow's comes at it.
- Backoff settings never change what a `poisson` flow offers, or when.

### The report
- A frame that crosses another signal and still arrives is delivered, and is an undetected collision,
  even if the two only meet after the run ends.
- A frame that's due exactly when the run ends isn't offered. One whose last bit arrives then counts.
- If a station is jamming when the run ends, that collision counts, its stall goes on, and its frame
  is waiting, even on its last attempt.
- A row can have an abandoned frame and 0 collisions, if those were heard during the warm-up.
- Throughput can be over 100% on a long cable, where frames cross and still arrive. It can also be if
  little time is left after a warm-up, as a frame that's arriving then counts with all of its bits.
- If several stations garble a frame, the report names the one that's listed first.

### Scenarios and sweeps
- A percentage's seventh decimal is a mistake even if it's 0, and so is any position over 100%, even
  one that would round down onto the cable.
- A value can be any word, such as a station's name or `nonstop`. It's put in once, so a value that
  looks like `$NAME` stays as written. A value that's listed twice makes two points.
- A `$NAME` in a comment, in a `vary` line or as a line's first word doesn't count as a use.
- A mistake in the `vary` lines names no point. Any other names a point, even if they all have it.
- `--trace` with `--csv` or several `--runs` is refused before the scenario is read. With several
  points, a mistake in the scenario is reported first.
- A NAME has no meaning of its own, so `vary seed` sets no seed, and gives `--csv` two such columns.
- `--csv` converts a value by how it reads, wherever it's used, so a station named `5km` is 5000 in
  its varied column. The last two columns keep the name.
