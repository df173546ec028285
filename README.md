# cablesim

cablesim is for students of networking. It simulates stations that share one long cable, as in classic
Ethernet (CSMA/CD). Each station listens for quiet and then sends. If it hears a collision, it jams and
tries again after a random wait. Signals take time to travel, so on a cable that's too long a frame can
be lost without its sender ever knowing.

You describe a cable, its stations and their frames in a scenario file. cablesim reports throughput,
starvation and undetected collisions. It also warns of any layout that lets a collision go unnoticed,
even if none did in this run.

## A first run

In examples/one-loss.txt, two stations 20km apart each send a frame to the other:

    cable 20km
    duration 1ms

    station A at 0
    station B at 20km

    send 64B from A to B
    send 64B from B to A at 90us

Build the program and run it on that file. With `--trace`, it first lists each attempt to send.

    stet build -o tmp/cablesim
    tmp/cablesim examples/one-loss.txt --trace

It prints:

    at 0us, 64B from A to B, try 1: silently lost, garbled by B
    at 90us, 64B from B to A, try 1: heard a collision at 100us, jammed until 103.2us, backed off 0 slots
    at 160.8us, 64B from B to A, try 2: delivered

    Simulated 1ms at 10Mbps. The longest round trip between stations is 200us.

    Station  Offered  Delivered  Abandoned  Lost  Waiting  Collisions  Throughput  Mean delay  Longest stall
    A              1          0          0     1        0           0           0           -         51.2us
    B              1          1          0     0        0           1     512kbps       222us         70.8us
    (all)          2          1          0     1        0           1     512kbps       222us         70.8us

    Throughput: 512kbps, or 5.1% of the bit rate.
    Starvation: no station went 100ms or more with frames to send and none getting through.
      Nothing was delivered from A.
    Undetected collisions: 1, of which 1 silently lost the frame and 0 left it intact.
      First loss: at 0us, 64B from A to B, try 1: silently lost, garbled by B

    Blind spots: frames of at least 251B would have none.
      64B from A to B can be silently lost: it's sent in 51.2us, and the round trip to B is 200us.
      64B from B to A can be silently lost: it's sent in 51.2us, and the round trip to A is 200us.

B started before A's frame had reached it, and A had finished long before B's signal got back. So A
never knew that its frame was lost. The last lines say that longer frames would prevent that.

There's more to try in examples/. too-long.txt is an hour on a cable that loses frames, and capture.txt
has two stations that starve each other. An option such as `--seed 7` chooses other random waits.

With no file, cablesim reads standard input. It exits with 1 for a mistake in the scenario, with 2 for
a bad command line or a file that it can't read, and with 3 if it can't write its output.

## What's proved, and what's tested

The proofs cover what signals do on the cable, and single steps of the counting, for every input.
**That a whole report's figures are right is only tested.** No proof says anything of a run that panics
or never ends. There are two simulators, a plain one and a fast one, and the numbers below are those of
the rules in NOTES.md.

1. **A frame is received only if nothing overlapped it.**
   - Proved: No other station's signal overlaps a frame that the fast simulator judges delivered, or
     that the plain one jumps over. The plain one judges any other frame exactly, provided that it does
     so in time, which is checked on every run.
   - Only tested: The report counts just those as delivered, and the fast one's losses are real.
2. **No station starts while it hears a signal,** or within the gap after one.
   - Proved: This holds in both simulators, even for frames that they jump over. Neither holds a
     station back on a quiet cable.
   - Only tested: Stations are ready at the right moments, and the plain simulator tries them then and
     reports the signals that were sent.
3. **Each frame is counted once.**
   - Proved: Each step counts its frames once, whether it takes them from a queue, adds an attempt under
     its fate, adds frames that were jumped over or adds a run to a sweep's row. A row's totals add up.
   - Checked on every run: As many frames were counted as left each queue.
   - Only tested: The frames that are still queued, the fast simulator's collisions and a row's runs
     are counted rightly.
4. **A sender that hears a collision jams and backs off.**
   - Proved: In both simulators, even for frames that they jump over, a sender stops and sends a full
     jam just when another signal reaches it in mid-frame. A backoff is a whole number of slots within
     its range, and there's none just when the attempts have run out.
   - Only tested: Backoffs are random.
5. **With no blind spot, no frame is silently lost.**
   - Proved: Every `send` that can miss a collision is found, and is marked if it can lose a frame. Any
     other's whole frames arrive intact, provided that each signal has its `send`'s sender and length.
   - Only tested: Signals do have those, each blind spot can happen, and the suggested size is the
     smallest safe one.
6. **A scenario and seed always give the same results.** This is only tested.
7. **Just the starved stations are named.**
   - Proved: A frame adds just its time at the head of the queue to a stall, and just an attempt that
     gets through ends one. A sweep marks each station that any run starved.
   - Only tested: A whole run's stalls are right, and just those names are printed.
8. **Just the stations with nothing delivered are named.**
   - Proved: The right ones are picked from a run's counts, and a sweep marks each of them.
   - Only tested: Just those names are printed.
9. **A warm-up changes no attempt.**
   - Proved: Leaving one out changes no longest stall and no waiting frame. It takes just the frames
     and collisions whose times are within it.
   - Only tested: The attempts are the same, and the simulators' shortcuts give it the right times.
10. **A slightly larger run isn't far slower.** This is only tested.
11. **`--csv` writes each line as its run ends.** This is only tested.

It's also proved that a percentage is that share of the cable, rounded down, and is refused just if
it's over 100%, and that `--csv` rounds to the nearest. Reading scenarios, when frames are offered, the
first loss, and the report's arithmetic and wording are only tested.

The tests compare both simulators with a model that follows each edge to each station, on random
scenarios of up to 130 stations that last from picoseconds to 240 hours. They also compare each of the
plain one's attempts with a model that moves signals along a row of cells.

## Scenarios

    cable 2.5km
    duration 10s
    station A at 0
    station B at 2.5km
    send 64B from A to B at 5us count 3    # three frames at once
    send 500B from A to B every 2ms
    send 500B from B to A poisson 2ms      # at random, with this mean
    send 1500B from B to A nonstop at 9s   # always has another frame to send

Lines can come in any order. A `send` begins `at` 0 unless it says otherwise. Its `count` is 1, or
with `every`, `poisson` or `nonstop`, unlimited. A `nonstop` frame is offered when the one before it
leaves its sender or is abandoned. A frame's size is all that goes on the wire, so add any preamble
yourself. A station can also be `at` 0% to 100% of the cable, with up to six decimals. That's rounded
down to a micrometer.

| Setting | Default | Meaning |
|-|-|-|
| `cable` | required | the cable's length |
| `duration` | required | how long to simulate |
| `speed` | `200m/us` | how fast a signal travels |
| `rate` | `10Mbps` | the bit rate |
| `gap` | `96bits` | how long a station has to hear quiet before it starts |
| `jam` | `32bits` | how long it jams after hearing a collision |
| `slot` | `512bits` | after a frame's nth collision, it waits 0 to 2^n - 1 slots |
| `doublings` | `10` | the largest n that counts there |
| `attempts` | `16` | a frame is abandoned after this many collisions |
| `starvation` | `100ms` | a station that's stalled for this long is starved |
| `warmup` | `0` | how much of the run's start the report leaves out |

The units are `ps ns us ms s min h`, `mm cm m km`, `m/s km/s m/us c`, `bps kbps Mbps Gbps` and
`bits B kB`. The clock counts picoseconds, and no length of time can be over 240 hours.

No station starts while it hears a signal, but it doesn't yet hear an edge that arrives at the very
instant that it starts. So it starts, and detects the collision at once. That tie is common: a station
that defers to a frame is ready just as the same sender's next frame reaches it.

## The report

- **Lost** frames were silently lost: the sender finished without hearing a collision, but another
  signal overlapped the frame at its receiver.
- **Waiting** frames were queued, being sent or still on their way when the run ended.
- **Collisions** are the attempts in which the sender heard one and jammed.
- **Mean delay** runs from a delivered frame's offer until its last bit arrives.
- A **stall** is all the time that a station has frames, added up between one of its own that gets
  through and the next, or the run's start or end. It ends when the attempt that gets through starts.
  A lost or abandoned frame doesn't end it, and an empty queue pauses it, so idle time adds nothing.
  A frame that's being sent or on its way when the run ends counts as getting through, though it isn't
  delivered and might yet be lost. So a run's last stall can be shorter than a longer run would show.
- A station is **starved** if its longest stall is `starvation` or more.
- **Nothing was delivered from** names each station that was offered a frame and had none delivered,
  even if it isn't starved or its frames are all still waiting. If there's none, the line is left out.
- **Undetected collisions** are the frames that met another signal without their sender hearing. One
  that's still on its way when the run ends isn't among them.
- **First loss** is the lost frame that its sender finished first, so it needn't be the first to have
  started. A tie goes to the station that's listed first.
- A **blind spot** is a `send` whose frames take no longer than the round trip to another sender.

## Leaving out a warm-up

A run's start isn't typical, because its stations all begin at once. `warmup 2ms` leaves the first
2ms out of the report, whose first line then says so. It has to be shorter than `duration`, and can be
varied like any other setting. The stations do just what they would without it, from 0 to `duration`,
and `--trace` still lists every attempt.

- A frame is left out of the counts, the mean delay, the undetected collisions and "First loss" if its
  last bit reached its receiver during the warm-up, or the jam ended after which it was abandoned.
- Any other frame counts in full, even if it was offered during the warm-up. So Offered is still
  Delivered, Abandoned, Lost and Waiting together.
- Collisions that were heard during the warm-up are left out.
- Throughput is the bits of the frames that were delivered after it, over the time that's left.
- Just as the warm-up ends, a frame that's offered or a collision that's heard is counted, and a frame
  that arrives or is abandoned is left out.
- Longest stall, starvation and blind spots still cover the whole run.
- "Nothing was delivered from" names each station whose row has frames offered and none delivered, and
  also each that was offered frames and had none delivered in the whole run.

A sweep's table and `--csv` use the same figures.

## Sweeps

One run can mislead, so a scenario can be run over several values and seeds. This is
examples/lengths.txt:

    vary length 1km 5km 20km
    vary size 64B 251B

    cable $length
    duration 1s

    station A at 0%
    station B at 100%

    send $size from A to B poisson 1ms
    send $size from B to A poisson 1ms

`tmp/cablesim examples/lengths.txt --runs 20` prints:

    Points: 6. Runs of each: 20, from seed 1. Counts are totals over the runs.

    length  size  Offered  Delivered  Abandoned  Lost  Waiting  Collisions  Undetected  Throughput     Lowest    Highest  Mean delay  Longest stall  Blind spots
    1km     64B     40132      40128          0     0        4        1224           0   1.027Mbps  992.8kbps  1.055Mbps     63.12us        1.396ms            0
    1km     251B    40132      40118          0     0       14        8352           0   4.028Mbps  3.892Mbps  4.136Mbps     322.3us        7.551ms            0
    5km     64B     40132      40127          0     0        5        5722           0   1.027Mbps  992.8kbps  1.055Mbps     108.4us        7.435ms            0
    5km     251B    40132      40109          0     0       23       16401           0   4.027Mbps  3.892Mbps  4.136Mbps     470.8us         15.8ms            0
    20km    64B     40132      37649          0  2477        6        2765        5643   963.8kbps  935.9kbps  992.3kbps     162.5us        2.622ms            2
    20km    251B    40132      39949          0     0      183       29407           0   4.011Mbps  3.881Mbps  4.126Mbps     5.242ms        121.5ms            0

    Starved with length=20km size=251B: B.

`vary NAME VALUE...` can go anywhere, and NAME is ASCII letters. In the other lines, each whole word
`$NAME` after the first word stands for the value. A `$word` that no `vary` names stays as written.
Each combination of values is a **point**. They're taken as listed, with the first `vary` changing
slowest, and without `vary` there's one. It's a mistake to have a `vary` without values, a repeated or
unused NAME, or over 10,000 points. Every point is checked before any is run, and the first bad one's
message ends like ` (with length=5km size=64B)`.

`--runs N`, from 1 to 10,000, runs every point with N consecutive seeds, from `--seed` up. Each run
gives just what that scenario and seed give alone. A single run in all prints the usual report, and
several print the table. `--trace` exits with 2 unless there's a single run and no `--csv`, and so
does a seed past the largest.

- The counts are totals over the point's stations and runs. **Undetected** is undetected collisions.
- **Throughput** is the runs' mean. **Lowest** and **Highest** are single runs' throughputs.
- **Mean delay** is over all delivered frames, and **Longest stall** is the longest anywhere.
- **Blind spots** is how many `send` lines have one.
- Below the table are each point's stations that were starved in any run, and then those that in any
  run were offered frames and had none delivered.

For a spreadsheet, `--csv` prints only a header and a line for each run, by point and then seed:

    length,size,seed,offered,delivered,abandoned,lost,waiting,collisions,undetected,throughput_bps,mean_delay_s,longest_stall_s,blind_spots,starved,nothing_delivered
    1000,512,1,2016,2016,0,0,0,42,0,1032192,0.00006149796,0.000285548678,0,,
    1000,512,2,2034,2034,0,0,0,48,0,1041408,0.000062091202,0.00041068525,0,,

A value that reads as a time, distance, speed, rate or size becomes an exact number of seconds,
meters, m/s, bps or bits, and others stay as written. Throughput is rounded to a whole bps and delay
to a picosecond, with halves going up. The delay is empty if nothing was delivered. The last two
columns hold names, separated by spaces. A field with a comma or a double quote is put in double
quotes, with its own doubled.

The header is written before the first run, and each line as its run ends, even to a file or a pipe.
So a sweep that you stop keeps the runs that had finished.

## Speed

The time depends on the number of attempts and of `poisson` offers, and quiet time is free. These are
hours at 10 Mbps, on one 2.1 GHz core with AVX-512. With only AVX2 they take up to 1.3 times as long.

| Stations | Each sends | Frames | Time |
|-|-|-|-|
| 50 on 2.5 km | 64B `poisson 20ms` and 1500B `poisson 100ms` | 11 million | 0.9 s |
| 50 on 10 km | the same | 11 million | 1.4 s |
| 20 on 2.5 km | 64B `nonstop` | 55 million | 0.35 s |
| 1,024 on 2.5 km | 64B `nonstop` | 36 million | 23 s |

Each `poisson` offer is drawn even if it only joins the queue, which takes about 8 s for a billion.
To saturate the cable, use `nonstop`. While no other signal is in their way, a station's `nonstop`
frames are jumped over, so they take next to no time. Those hours need 1 to 2.5 MB of memory.

A sweep makes its runs one after another, and the shortest take about 2 microseconds each. 10,000
points take about 11 MB, however many runs there are.

The plain simulator is usually up to five times slower than the fast one. It's used with `--trace`,
with over 1,024 stations, and on a long cable that holds many signals at once. With the defaults and
ordinary frames, a cable is long from 82 km at 10 Mbps, or from 820 m at 1 Gbps.

### What stays slow

These were measured on a newer core, on which the first hour above takes 0.6 s. They're hours at
1 Gbps, unless they say otherwise.

- **Rivals on a long cable.** Frames are taken one at a time for a round trip or so around each of
  another station's attempts. So the time grows steadily once a round trip is longer than a frame,
  which for 1500B is from 1.2 km at 1 Gbps, or 120 km at 10 Mbps. Two stations that send 1500B
  `nonstop` to each other take 0.8 s on 1 km, 2.6 s on 2 km, 5 s on 5 km, 14 s on 20 km, 25 s on 100 km
  and 35 s on 36,000 km. At 10 Mbps they take 0.13 s on 2,000 km. One that sends 64B `nonstop`, against
  a frame each second, takes 4 s on 1,000 km.
- **A few rivals among over 1,024 stations.** Those two take 10 s on 810 m if 1,023 others look on.
- **Frames that aren't `nonstop`** are never jumped over. Beside 64B `nonstop`, 1500B `every 100us`
  takes 4 s, and 64B `count 1000000000` takes 12 s.
- **Thousands of `nonstop` lines from one station.** 100 take 0.1 s, but 20,000 take 30 s.
- **Many thousands of stations that all contend.** On 2.5 km at 10 Mbps, with 64B `nonstop` and
  `doublings 2`, a second takes 1.8 s for 1,024 stations and 4 s for 1,025. A tenth of a second takes
  2 s for 4,096 and 32 s for 20,000, which have five times the attempts.
- **`--trace`** lists every attempt, so it jumps over nothing. A million lines take about 0.4 s.

## A map of the code

src/main.stet reads the command line, and every run begins in src/simulate.stet, which chooses a
simulator.

| Folder | What's there |
|-|-|
| src/input | Reading a scenario, its units and its `vary` lines. |
| src/network | What both simulators share: signals, queues, backoff, and bursts of `nonstop` frames to jump over. laws.stet states rules 1, 2 and 4, and blind_spots.stet rule 5. |
| src/plain | The plain simulator, which takes one event at a time. Start with simulation.stet. |
| src/fast | The fast simulator, which settles a whole round of contenders at once. Start with rounds.stet. |
| src/counting | Turning attempts into counts and stalls, and leaving out the warm-up. |
| src/output | The report, a sweep's table and `--csv`. |
| src/testing, src/golden | The two models, the random scenarios, and whole outputs that the tests expect. |
| test, slow | Scripts that run the built program. |

Nothing runs in a file whose name ends in `_proofs`. A change has to pass `stet prove --thorough` and
`stet test --thorough --scripts`. After tuning, `slow/hours.sh tmp/cablesim` checks that the first three
hours above still give the same reports.
