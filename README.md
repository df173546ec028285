# cablesim

Simulates stations that contend for one long cable, as in classic Ethernet (CSMA/CD). It reports
throughput, starvation and undetected collisions, and warns of any layout that lets a collision go
unnoticed, even if none did in this run.

    stet build -o tmp/cablesim
    tmp/cablesim examples/too-long.txt            # an hour on a cable that loses frames
    tmp/cablesim examples/capture.txt --seed 7    # two stations that starve each other
    tmp/cablesim examples/one-loss.txt --trace    # one line for each attempt

The last of those prints:

    at 0us, 64B from A to B, try 1: silently lost, garbled by B
    at 90us, 64B from B to A, try 1: heard a collision at 100us, jammed until 103.2us, backed off 0 slots
    at 160.8us, 64B from B to A, try 2: delivered

    Simulated 1ms at 10Mbps. The longest round trip between stations is 200us.

    Station  Offered  Delivered  Abandoned  Lost  Waiting  Collisions  Throughput  Mean delay  Longest stall
    A              1          0          0     1        0           0           0           -         51.2us
    B              1          1          0     0        0           1     512kbps       222us         70.8us
    (all)          2          1          0     1        0           1     512kbps       222us         70.8us

    Throughput: 512kbps, or 5.1% of the bit rate.
    Starvation: no station went 100ms or more with frames to send and none getting through.
      Nothing was delivered from A.
    Undetected collisions: 1, of which 1 silently lost the frame and 0 left it intact.
      First loss: at 0us, 64B from A to B, try 1: silently lost, garbled by B

    Blind spots: frames of at least 251B would have none.
      64B from A to B can be silently lost: it's sent in 51.2us, and the round trip to B is 200us.
      64B from B to A can be silently lost: it's sent in 51.2us, and the round trip to A is 200us.

With no file, it reads standard input. It exits with 1 for a mistake in the scenario, with 2 for a
bad command line or a file that it can't read, and with 3 if it can't write its output.

No station starts while it hears a signal, but it doesn't yet hear an edge that arrives at the very
instant that it starts. So it starts, and detects the collision at once. That tie is common: a station
that defers to a frame is ready just as the same sender's next frame reaches it.

## Scenarios

    cable 2.5km
    duration 10s
    station A at 0
    station B at 2.5km
    send 64B from A to B at 5us count 3    # three frames at once
    send 500B from A to B every 2ms
    send 500B from B to A poisson 2ms      # at random, with this mean
    send 1500B from B to A nonstop at 9s   # the next is offered when the last has gone

Lines can come in any order. A `send` begins `at` 0 unless it says otherwise. Its `count` is 1, or
with `every`, `poisson` or `nonstop`, unlimited. A frame's size is all that goes on the wire, so add
any preamble yourself. A station can also be `at` 0% to 100% of the cable, with up to six decimals.
That's rounded down to a micrometer.

| Setting | Default | Meaning |
|-|-|-|
| `cable` | required | the cable's length |
| `duration` | required | how long to simulate |
| `speed` | `200m/us` | how fast a signal travels |
| `rate` | `10Mbps` | the bit rate |
| `gap` | `96bits` | how long a station has to hear quiet before it starts |
| `jam` | `32bits` | how long it jams after hearing a collision |
| `slot` | `512bits` | after a frame's nth collision, it waits 0 to 2^n - 1 slots |
| `doublings` | `10` | the largest n that counts there |
| `attempts` | `16` | a frame is abandoned after this many collisions |
| `starvation` | `100ms` | a station that's stalled for this long is starved |
| `warmup` | `0` | how much of the run's start the report leaves out |

The units are `ps ns us ms s min h`, `mm cm m km`, `m/s km/s m/us c`, `bps kbps Mbps Gbps` and
`bits B kB`. The clock counts picoseconds, and no length of time can be over 240 hours.

## The report

- **Lost** frames were silently lost: the sender finished without hearing a collision, but another
  signal overlapped the frame at its receiver.
- **Waiting** frames were queued, being sent or still on their way when the run ended.
- **Collisions** are the attempts in which the sender heard one and jammed.
- **Mean delay** runs from a delivered frame's offer until its last bit arrives.
- A **stall** is all the time that a station has frames, added up between one of its own that gets
  through and the next, or the run's start or end. It ends when the attempt that gets through starts.
  A lost or abandoned frame doesn't end it, and an empty queue pauses it, so idle time adds nothing.
  A frame that's being sent or on its way when the run ends counts as getting through, though it isn't
  delivered and might yet be lost. So a run's last stall can be shorter than a longer run would show.
- A station is **starved** if its longest stall is `starvation` or more.
- **Nothing was delivered from** names each station that was offered a frame and had none delivered,
  even if it isn't starved or its frames are all still waiting. If there's none, the line is left out.
- **Undetected collisions** are the frames that met another signal without their sender hearing. One
  that's still on its way when the run ends isn't among them.
- A **blind spot** is a `send` whose frames take no longer than the round trip to another sender.

## Leaving out a warm-up

A run's start isn't typical, because its stations all begin at once. `warmup 2ms` leaves the first
2ms out of the report, whose first line then says so. It has to be shorter than `duration`, and can be
varied like any other setting. The stations do just what they would without it, from 0 to `duration`,
and `--trace` still lists every attempt.

- Frames that came and went during the warm-up are left out of the counts, the mean delay, the
  undetected collisions and "First loss". A frame has gone when its last bit arrives, or when the jam
  ends after which it's abandoned.
- Any other frame counts in full, even if it was offered during the warm-up. So Offered is still
  Delivered, Abandoned, Lost and Waiting together.
- Collisions that were heard during the warm-up are left out.
- Throughput is the bits of the frames that were delivered after it, over the time that's left.
- Just as the warm-up ends, a frame that's offered or a collision that's heard is counted, and a frame
  that goes is left out.
- Longest stall, starvation and blind spots still cover the whole run.
- "Nothing was delivered from" names each station whose row has frames offered and none delivered, and
  also each that was offered frames and had none delivered in the whole run.

A sweep's table and `--csv` use the same figures.

## Sweeps

One run can mislead, so a scenario can be run over several values and seeds. This is
examples/lengths.txt:

    vary length 1km 5km 20km
    vary size 64B 251B

    cable $length
    duration 1s

    station A at 0%
    station B at 100%

    send $size from A to B poisson 1ms
    send $size from B to A poisson 1ms

`tmp/cablesim examples/lengths.txt --runs 20` prints:

    Points: 6. Runs of each: 20, from seed 1. Counts are totals over the runs.

    length  size  Offered  Delivered  Abandoned  Lost  Waiting  Collisions  Undetected  Throughput     Lowest    Highest  Mean delay  Longest stall  Blind spots
    1km     64B     40132      40128          0     0        4        1224           0   1.027Mbps  992.8kbps  1.055Mbps     63.12us        1.396ms            0
    1km     251B    40132      40118          0     0       14        8352           0   4.028Mbps  3.892Mbps  4.136Mbps     322.3us        7.551ms            0
    5km     64B     40132      40127          0     0        5        5722           0   1.027Mbps  992.8kbps  1.055Mbps     108.4us        7.435ms            0
    5km     251B    40132      40109          0     0       23       16401           0   4.027Mbps  3.892Mbps  4.136Mbps     470.8us         15.8ms            0
    20km    64B     40132      37649          0  2477        6        2765        5643   963.8kbps  935.9kbps  992.3kbps     162.5us        2.622ms            2
    20km    251B    40132      39949          0     0      183       29407           0   4.011Mbps  3.881Mbps  4.126Mbps     5.242ms        121.5ms            0

    Starved with length=20km size=251B: B.

`vary NAME VALUE...` can go anywhere, and NAME is ASCII letters. In the other lines, each whole word
`$NAME` after the first word stands for the value. A `$word` that no `vary` names stays as written.
Each combination of values is a **point**. They're taken as listed, with the first `vary` changing
slowest, and without `vary` there's one. It's a mistake to have a `vary` without values, a repeated or
unused NAME, or over 10,000 points. Every point is checked before any is run, and the first bad one's
message ends like ` (with length=5km size=64B)`.

`--runs N`, from 1 to 10,000, runs every point with N consecutive seeds, from `--seed` up. Each run
gives just what that scenario and seed give alone. A single run in all prints the usual report, and
several print the table. `--trace` exits with 2 unless there's a single run and no `--csv`, and so
does a seed past the largest.

- The counts are totals over the point's stations and runs. **Undetected** is undetected collisions.
- **Throughput** is the runs' mean. **Lowest** and **Highest** are single runs' throughputs.
- **Mean delay** is over all delivered frames, and **Longest stall** is the longest anywhere.
- **Blind spots** is how many `send` lines have one.
- Below the table are each point's stations that were starved in any run, and then those that in any
  run were offered frames and had none delivered.

For a spreadsheet, `--csv` prints only a header and a line for each run, by point and then seed:

    length,size,seed,offered,delivered,abandoned,lost,waiting,collisions,undetected,throughput_bps,mean_delay_s,longest_stall_s,blind_spots,starved,nothing_delivered
    1000,512,1,2016,2016,0,0,0,42,0,1032192,0.00006149796,0.000285548678,0,,
    1000,512,2,2034,2034,0,0,0,48,0,1041408,0.000062091202,0.00041068525,0,,

A value that reads as a time, distance, speed, rate or size becomes an exact number of seconds,
meters, m/s, bps or bits, and others stay as written. Throughput is rounded to a whole bps and delay
to a picosecond, with halves going up. The delay is empty if nothing was delivered. The last two
columns hold names, separated by spaces. A field with a comma or a double quote is put in double
quotes, with its own doubled.

The header is written before the first run, and each line as its run ends, even to a file or a pipe.
So a sweep that you stop keeps the runs that had finished.

## Speed

The time depends on the number of attempts and of `poisson` offers, and quiet time is free. These are
hours at 10 Mbps, on one 2.1 GHz core with AVX-512. With only AVX2 they take up to 1.3 times as long.

| Stations | Each sends | Frames | Time |
|-|-|-|-|
| 50 on 2.5 km | 64B `poisson 20ms` and 1500B `poisson 100ms` | 11 million | 0.9 s |
| 50 on 10 km | the same | 11 million | 1.4 s |
| 20 on 2.5 km | 64B `nonstop` | 55 million | 0.35 s |
| 1,024 on 2.5 km | 64B `nonstop` | 36 million | 23 s |

The first three need about 1 MB, most of which is the program's code, and the last about 2.5 MB.
`slow/hours.sh tmp/main` checks the first three's reports.

Each `poisson` offer is drawn even if it only joins the queue, which takes about 8 s for a billion.
To saturate the cable, use `nonstop`. While no other signal is in their way, a station's `nonstop`
frames are jumped over, so they take next to no time. That holds on any cable, with any number of
stations, and whatever else that station sends.

A sweep makes its runs one after another, and the shortest take about 2 microseconds each. It keeps
only a row for each point, so 10,000 points take about 11 MB however many runs there are. It reads
each point twice, once to check it, so a sweep of a very long file with very short runs can take about
as long as those runs would separately. `--csv` writes each line by itself, which slows the shortest
runs a little.

There are two simulators, which give the same report. The fast one (src/fast/rounds.stet) settles a whole
round of contenders at once. The plain one (src/plain/simulation.stet) takes one event at a time, and is
usually up to five times slower, though it's the quicker for a crowd on a long cable. It's used with
`--trace`, with over 1,024 stations, and on a long cable that holds many signals at once. With the
defaults and ordinary frames:

| | At 10 Mbps | At 1 Gbps |
|-|-|-|
| The fast one is always used up to | 82 km | 820 m |
| Beyond that it's tried, and given up if the cable is too full, up to | 167,000 km | 1,670 km |

### What stays slow

These were measured on a newer core, on which the first hour above takes 0.6 s. They're hours at
1 Gbps, unless they say otherwise.

- **Rivals on a long cable.** Frames are taken one at a time for a round trip or so around each of
  another station's attempts. So the time grows steadily once a round trip is longer than a frame,
  which for 1500B is from 1.2 km at 1 Gbps, or 120 km at 10 Mbps. Two stations that send 1500B
  `nonstop` to each other take 0.8 s on 1 km, 2.6 s on 2 km, 5 s on 5 km, 14 s on 20 km, 25 s on 100 km
  and 35 s on 36,000 km. At 10 Mbps they take 0.13 s on 2,000 km. One that sends 64B `nonstop`, against
  a frame each second, takes 4 s on 1,000 km.
- **A few rivals among over 1,024 stations.** Those two take 10 s on 810 m if 1,023 others look on.
- **Frames that aren't `nonstop`** are never jumped over. Beside 64B `nonstop`, 1500B `every 100us`
  takes 4 s, and 64B `count 1000000000` takes 12 s.
- **Thousands of `nonstop` lines from one station.** 100 take 0.1 s, but 20,000 take 30 s.
- **Many thousands of stations that all contend.** On 2.5 km at 10 Mbps, with 64B `nonstop` and
  `doublings 2`, a second takes 1.8 s for 1,024 stations and 4 s for 1,025. A tenth of a second takes
  2 s for 4,096 and 32 s for 20,000, which have five times the attempts.
- **`--trace`** lists every attempt, so it jumps over nothing. A million lines take about 0.4 s.

## What's proved, and what's tested

The proofs cover what signals do on the cable, and single steps of the counting. **That a whole
report's figures are right is only tested.** No proof says anything of a run that panics or never ends.

Proved, for every input:
- Listening and jamming, in both simulators (src/network/laws.stet has these rules). In the plain one, this
  leaves out the `nonstop` frames that it jumps over, which are only tested:
  - No station starts while it hears a signal, or within the gap after one.
  - A sender stops its frame as soon as another signal reaches it, and sends a full jam. No sender
    jams otherwise.
- Receiving:
  - A frame that the fast simulator judges to be delivered met no other station's signal at its
    receiver.
  - The plain simulator's check of a frame finds it garbled exactly when another station's signal
    overlapped it at the receiver, provided that the check is made in time. The frames that it jumps
    over aren't checked, and that they meet no signal is only tested.
- Waiting:
  - A backoff is a whole number of slots within its range, and there's none exactly when a frame's
    attempts have run out.
  - In the fast simulator, a station that's ready starts at the first moment that it may. In the
    plain one, a station that tries to start is never held back on a quiet cable, nor given a time to
    listen again that's past a quiet moment. When a station is ready, given its offers and its
    backoff, is only tested.
- Blind spots: a sender can miss a collision only if its frame takes no longer than the round trip to
  the other sender. Every such `send` is found as a blind spot, and marked if its frames can be lost.
  From a `send` without that mark, a frame that goes out whole reaches its receiver intact.
- Single steps of the counting:
  - Taking frames from a queue counts each of them once. An attempt is added under the fate that it's
    given, such as delivered or lost. Unopposed frames, and most of the fast simulator's collisions,
    are added in bulk. Of those it's proved only that the fast simulator counts each unopposed frame
    that it takes from a queue once.
  - A frame lengthens its station's stall by just its time at the head of the queue. An attempt that
    gets through ends the stall at its start, and no other attempt ends it. The stalls within a burst
    of unopposed `nonstop` frames are only tested.
- The warm-up:
  - Leaving it out changes neither a station's longest stall nor its waiting frames. Leaving out
    nothing changes nothing.
  - A station counts as having nothing delivered just if it has frames offered and none delivered,
    either in what's left or in the whole run.
  - An attempt's frame is put in the warm-up just if it had gone when that ended, and its collision
    just if it was heard before then. Of a `nonstop` burst, just the frames that had arrived are. Both
    simulators have shortcuts for unopposed frames, and the fast one for collisions that are followed
    by a retry. That those go by the right times is only tested.
- A percentage is past the end of the cable just if it's over 100%, and otherwise is that share of it,
  rounded down.
- Sweeps:
  - A row's totals have as many frames offered as delivered, abandoned, lost and waiting together.
    Adding a run raises each of those, and the collisions, by just its stations' counts. That a row
    adds each of its runs once is only tested.
  - Each station that's starved or has nothing delivered, with any of a point's seeds, is marked to
    be named below the table. Printing the names, and no others, is only tested.
  - `--csv` rounds a throughput and a mean delay to the nearest, with halves going up.

Checked on every run: a station's frames that were delivered, abandoned, lost or are on their way add
up to those that left its queue. The frames that are still queued go into both Offered and Waiting, so
this check can't notice a mistake in their number, which is only tested. The plain simulator also
checks that its starts come in order, and that it judges each frame in time.

Only tested:
- That the plain simulator puts its proved parts together properly: stations try to start at the right
  moments, and it reports the signals that were sent. Each attempt, count and stall is compared, on
  small random scenarios, with a model that moves signals along a row of cells one picosecond at a
  time (src/testing/cell_model.tests).
- That a frame which the fast simulator counts as lost really was garbled, and that the report counts
  as delivered just the frames that were judged so.
- That the two simulators give the same report, and that its counts, delays, stalls and first loss
  are right. Both are compared with a second model, which follows each edge to each station and has
  its own queues and tallies (src/testing/edge_model.tests). The random scenarios have up to 130 stations,
  and last from picoseconds to 240 hours. Some have a warm-up, which often ends within a picosecond
  of an arrival or a collision.
- That a burst has just the frames that its station's flows would have sent one at a time.
- That a warm-up changes no attempt.
- That the report names just the stations that are starved, and just those with nothing delivered.
- That a run which is stopped early reports all that had happened by then.
- That each signal in a run has its own `send`'s sender and length, which the proof about blind spots
  takes as given. So that a report with no blind spot shows no lost frame is tested too.
- That each blind spot can really happen, and that the frame size it suggests is the smallest safe one.
- That each point is the scenario with its values written in, and that a run in a sweep gives what it
  gives alone. A table's rows and names are compared with the second model's separate runs, and with
  the lines of `--csv`. That a row with 0 blind spots has lost nothing is tested there too.
- That a sweep which is stopped has written the lines of its finished runs (test/interrupted.sh).
- That a run doesn't take far longer for a longer cable, a larger crowd or another `send` line
  (test/crowds.sh and test/nonstop.sh).
- The randomness of backoffs and offers, reading scenarios and their numbers, and the report's
  arithmetic, digits and wording.
