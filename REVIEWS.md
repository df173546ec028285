# Reviews

## 2027-01-07, of 28323ef

One bug, of speed. No wrong answer and no panic was found.

### Bug: a crowded cable with a short backoff takes minutes where seconds would do

    crowd() {
      awk -v meters="$1" 'BEGIN {
        print "cable " meters "m\nrate 1Gbps\nduration 100ms\ndoublings 2"
        for (i = 0; i < 200; i++) {
          printf "station s%d at %.1f%%\n", i, i / 2
          printf "send 64B from s%d to s%d nonstop\n", i, (i + 100) % 200
        }
      }'
    }
    crowd 810 | tmp/main    # 4 s, for 4,810,400 collisions
    crowd 830 | tmp/main    # 246 s, for 4,698,000 collisions

The second should take seconds too. It has fewer attempts than the first, and README.md says that the
time depends on the attempts, and that the plain simulator is "several times slower". It took 60 times
as long, and printed nothing meanwhile. A student gets here by varying `doublings` or `cable`.

Others, with evenly spaced stations that each send 64B `nonstop`:

| Scenario | Time | After this change | Time |
|-|-|-|-|
| README.md's 1,000 on 2.5km at 1Gbps, for 20ms | 3 s | `doublings 6`, with 7 times the collisions | 462 s |
| 1,000 on 810m at 1Gbps, for 20ms, `doublings 2` | 9 s | `cable 830m` | stopped at 450 s |
| 1,024 on 2.5km at 10Mbps, for 1s, `doublings 2` | 5 s | one more station | 113 s |
| 200 on 810m at 1Gbps, for 20ms, `doublings 2` | 0.8 s | `--trace` | 47 s |

### For the owner to decide

README.md or NOTES.md gives each of these as it is, so they aren't counted as bugs.

1. **One delivery in the warm-up hides a station that gets nothing through afterwards.** This is
   NOTES.md's open question. Below, A's row shows 999 offered, 0 delivered and 999 lost, yet A is named
   neither as starved nor under "Nothing was delivered from". A sweep's table and `--csv` have no rows
   for stations, so nothing there names A at all. Naming a station that had nothing delivered either
   in the whole run or after the warm-up would hide nobody.

       cable 20km
       duration 10s
       warmup 5ms
       station A at 0
       station B at 20km
       send 64B from A to B every 10ms
       send 64B from B to A at 10090us every 10ms

2. **A warm-up can give a throughput that the cable can't carry, with no warning.** One station that
   sends 1500B `nonstop` over 100m, with `duration 2.5ms` and `warmup 1ms`, gets "16Mbps, or 160.0% of
   the bit rate". The frame that's arriving as the warm-up ends counts in full, so this matters only
   where a few frames fit in the time that's left.
3. **Frames on their way can hide starvation on a very long cable.** Put A and B at the ends of 36000km,
   each sending 64B `nonstop` to a station in the middle, for 180ms. Each has frames throughout and
   delivers none, but its longest stall is 89.98ms and nobody is starved. Both are still named under
   "Nothing was delivered from". The owner has settled this rule before.
4. **Saturating the cable with `poisson` is slow.** One station with `poisson 1us` takes 21 s for an
   hour. The owner has settled this one too.

### What was tried

- 50,000 small scenarios against a new model, written from README.md and NOTES.md, that takes only its
  backoffs from the trace. They were full of ties, with no gap, stations in one place, warm-ups and
  runs that end in mid-frame. Every trace line, count, name and first loss agreed, as did `--csv`.
- 6,300 scenarios of up to 1,024 stations, and 26,000 with times from 1ps to 240h, with and without
  `--trace`. The reports were the same, apart from one pair that was too slow to compare (the bug).
- 1,700 sweeps against their separate runs, 10,000 points and one more, the first and last seeds, and
  the spread of backoffs and `poisson` offers over 10,000 seeds.
- 100,000 stations, 600,000 `send` lines, and the largest counts, sizes and rates.
- Links, pipes, a folder, a full or closed output, CR LF, UTF-16, a scenario given twice, the program's
  own output as its input, and names such as `from`, `(all)` and `東京`.
- README.md's two printed examples, and slow/hours.sh.
