# Reviews

## 2027-01-07, of 28323ef

One bug, of speed. No wrong answer and no panic was found.

### Bug: a crowded cable with a short backoff takes minutes where seconds would do

    crowd() {
      awk -v meters="$1" 'BEGIN {
        print "cable " meters "m\nrate 1Gbps\nduration 100ms\ndoublings 2"
        for (i = 0; i < 200; i++) {
          printf "station s%d at %.1f%%\n", i, i / 2
          printf "send 64B from s%d to s%d nonstop\n", i, (i + 100) % 200
        }
      }'
    }
    crowd 810 | tmp/main    # 4 s, for 4,810,400 collisions
    crowd 830 | tmp/main    # 246 s, for 4,698,000 collisions

The second should take seconds too. It has fewer attempts than the first, and README.md says that the
time depends on the attempts, and that the plain simulator is "several times slower". It took 60 times
as long, and printed nothing meanwhile. A student gets here by varying `doublings` or `cable`.

Others, with evenly spaced stations that each send 64B `nonstop`:

| Scenario | Time | After this change | Time |
|-|-|-|-|
| README.md's 1,000 on 2.5km at 1Gbps, for 20ms | 3 s | `doublings 6`, with 7 times the collisions | 462 s |
| 1,000 on 810m at 1Gbps, for 20ms, `doublings 2` | 9 s | `cable 830m` | stopped at 450 s |
| 1,024 on 2.5km at 10Mbps, for 1s, `doublings 2` | 5 s | one more station | 113 s |
| 200 on 810m at 1Gbps, for 20ms, `doublings 2` | 0.8 s | `--trace` | 47 s |

### For the owner to decide

README.md or NOTES.md gives each of these as it is, so they aren't counted as bugs.

1. **One delivery in the warm-up hides a station that gets nothing through afterwards.** This is
   NOTES.md's open question. Below, A's row shows 999 offered, 0 delivered and 999 lost, yet A is named
   neither as starved nor under "Nothing was delivered from". A sweep's table and `--csv` have no rows
   for stations, so nothing there names A at all. Naming a station that had nothing delivered either
   in the whole run or after the warm-up would hide nobody.

       cable 20km
       duration 10s
       warmup 5ms
       station A at 0
       station B at 20km
       send 64B from A to B every 10ms
       send 64B from B to A at 10090us every 10ms

2. **A warm-up can give a throughput that the cable can't carry, with no warning.** One station that
   sends 1500B `nonstop` over 100m, with `duration 2.5ms` and `warmup 1ms`, gets "16Mbps, or 160.0% of
   the bit rate". The frame that's arriving as the warm-up ends counts in full, so this matters only
   where a few frames fit in the time that's left.
3. **Frames on their way can hide starvation on a very long cable.** Put A and B at the ends of 36000km,
   each sending 64B `nonstop` to a station in the middle, for 180ms. Each has frames throughout and
   delivers none, but its longest stall is 89.98ms and nobody is starved. Both are still named under
   "Nothing was delivered from". The owner has settled this rule before.
4. **Saturating the cable with `poisson` is slow.** One station with `poisson 1us` takes 21 s for an
   hour. The owner has settled this one too.

### What was tried

- 50,000 small scenarios against a new model, written from README.md and NOTES.md, that takes only its
  backoffs from the trace. They were full of ties, with no gap, stations in one place, warm-ups and
  runs that end in mid-frame. Every trace line, count, name and first loss agreed, as did `--csv`.
- 6,300 scenarios of up to 1,024 stations, and 26,000 with times from 1ps to 240h, with and without
  `--trace`. The reports were the same, apart from one pair that was too slow to compare (the bug).
- 1,700 sweeps against their separate runs, 10,000 points and one more, the first and last seeds, and
  the spread of backoffs and `poisson` offers over 10,000 seeds.
- 100,000 stations, 600,000 `send` lines, and the largest counts, sizes and rates.
- Links, pipes, a folder, a full or closed output, CR LF, UTF-16, a scenario given twice, the program's
  own output as its input, and names such as `from`, `(all)` and `東京`.
- README.md's two printed examples, and slow/hours.sh.

## 2027-01-07, of 2c95b43

The code is the same as above, so that bug still stands. This review found two more of speed, which
need only two stations and the default backoff. No wrong answer and no panic was found.

Both use this scenario, which takes a cable, a duration and one more line:

    pair() {
      printf '%s\n' "cable $1" "rate 1Gbps" "duration $2" "station A at 0" "station B at 100%" \
        "send 64B from A to B nonstop" "$3"
    }

### Bug: one sender and no collision takes minutes, once the cable is a little longer

    pair 810m 10min | tmp/main    # 0.01 s, for 986,842,098 frames
    pair 830m 10min | tmp/main    # 116 s, for the same frames

The second should take seconds at most. SPEC.md says that hours of traffic run in seconds, and README.md
that the plain simulator is "several times slower". It was over 10,000 times slower, and `pair 830m 1h`
was stopped at 500 s. The length is the same as in the bug above, but a fix for crowds might miss this.
README.md's only figure for that length is 82km, which is for 10Mbps.

| Scenario | Time | After this change | Time |
|-|-|-|-|
| 64B at 100Mbps on 8km, for 1h | 0.01 s | `cable 10km` | 73 s |
| 1500B at 10Gbps on 80m, for 10min | 0.01 s | `cable 100m` | 58 s |
| 1500B each way at 1Gbps on 810m, for 1h | 1.8 s | `cable 830m` | 42 s |

### Bug: a second `send` from a `nonstop` station turns an instant run into minutes

    pair 100m 1h | tmp/main                                 # 0.01 s
    pair 100m 1h "send 64B from B to A" | tmp/main          # 0.01 s
    pair 100m 1h "send 64B from A to B" | tmp/main          # 157 s
    pair 100m 1h "send 1B from A to B at 2h" | tmp/main     # 158 s

The last two should take seconds at most, for the same reason. Each has just the first one's `(all)`
row, and the last one's extra line offers no frame at all. README.md's own scenario has a station with
a `nonstop` line and another. At 10Mbps the third takes only 1.6 s, so this matters at high rates.

### For the owner to decide

Neither README.md nor NOTES.md rules these out, so they aren't counted as bugs.

1. **Stopping `--csv > FILE` loses runs that have finished.** Each run below takes 2.2 s. With
   `--runs 100 --csv > out.csv`, interrupted after a minute, the file is empty. Lines reach a file about
   50 at a time, though a terminal shows each one at once.

       cable 2.5km
       duration 20h
       station A at 0
       station B at 100%
       send 64B from A to B poisson 1ms
       send 64B from B to A nonstop

2. **"First loss" needn't be the loss with the earliest time.** It's the lost frame that its sender
   finished first, which no page says, and the line gives only its start. On 100km for 1ms, with M in
   the middle, `send 300B from A to M` and `send 64B from B to M at 10us` lose both frames. The report
   says "First loss: at 10us", though A's began at 0us, and was the first to reach M.
3. **Rounding can make the report seem to contradict itself.** Two stations that each send one frame
   over 100m, with `doublings 0`, `attempts 10000` and `duration 99.999ms`, have a longest stall of
   "100ms", above "no station went 100ms or more". The verdict is right.
4. **README.md uses "gone" in two ways.** A `nonstop` frame is offered "when the last has gone", and the
   part on warm-ups says that a frame "has gone when its last bit arrives". The program offers it when
   the last bit leaves the sender.
5. **`--csv` is for a spreadsheet, but leaves a name such as `=1+1` as it is,** so it can be run as a
   formula. That matters only for someone else's scenario.

### What was tried

- Randomness as a whole: 400 scenarios with 1,000 seeds each, against a new model that has its own
  generator. They mixed every pace, with `poisson` counts of 31, 32, 33 and 64. The 2,263 means of
  counts and delays differed by no more than chance would give.
- 10,000 layouts at odd rates and speeds, many with a frame within a bit of a round trip. Each of their
  13,761 blind spots was made to happen as the report words it, none was missed, and each suggested size
  was the smallest safe one. The rounded figures agreed with `--csv`.
- Mirroring the cable, and mixing settings, stations and `send` lines, which changed no figure.
- 1,800 searches for a run that's slow for its attempts. The fast simulator's worst was 26us for each,
  with 1,000 stations. With 1,100 and `attempts 1`, six runs of 100us were stopped at 30 s, which
  looks like the first review's bug.
- Odd and repeated options, near misses of units, invisible characters in names, CR alone, a file name
  that isn't UTF-8, a closed input, a limit on the output's size, and signals during a sweep.
- The cases of all three tickets that have any, and README.md's table of times and its memory.
