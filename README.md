# cablesim

Simulates stations that contend for one long cable, as in classic Ethernet (CSMA/CD). It reports
throughput, starvation and undetected collisions, and warns of any layout that lets a collision go
unnoticed, even if none did in this run.

    stet build -o tmp/cablesim
    tmp/cablesim examples/too-long.txt            # an hour on a cable that loses frames
    tmp/cablesim examples/capture.txt --seed 7    # two stations that starve each other
    tmp/cablesim examples/one-loss.txt --trace    # one line for each attempt

The last of those prints:

    at 0us, 64B from A to B, try 1: silently lost, garbled by B
    at 90us, 64B from B to A, try 1: heard a collision at 100us, jammed until 103.2us, backed off 0 slots
    at 160.8us, 64B from B to A, try 2: delivered

    Simulated 1ms at 10Mbps. The longest round trip between stations is 200us.

    Station  Offered  Delivered  Abandoned  Lost  Waiting  Collisions  Throughput  Mean delay  Longest stall
    A              1          0          0     1        0           0           0           -         51.2us
    B              1          1          0     0        0           1     512kbps       222us         70.8us
    (all)          2          1          0     1        0           1     512kbps       222us         70.8us

    Throughput: 512kbps, or 5.1% of the bit rate.
    Starvation: no station went 100ms or more with frames to send and none getting through.
      Nothing was delivered from A.
    Undetected collisions: 1, of which 1 silently lost the frame and 0 left it intact.
      First loss: at 0us, 64B from A to B, try 1: silently lost, garbled by B

    Blind spots: frames of at least 251B would have none.
      64B from A to B can be silently lost: it's sent in 51.2us, and the round trip to B is 200us.
      64B from B to A can be silently lost: it's sent in 51.2us, and the round trip to A is 200us.

With no file, it reads standard input. It exits with 1 for a mistake in the scenario, with 2 for a
bad command line or a file that it can't read, and with 3 if it can't write its output.

No station starts while it hears a signal, but it doesn't yet hear an edge that arrives at the very
instant that it starts. So it starts, and detects the collision at once. That tie is common: a station
that defers to a frame is ready just as the same sender's next frame reaches it.

## Scenarios

    cable 2.5km
    duration 10s
    station A at 0
    station B at 2.5km
    send 64B from A to B at 5us count 3    # three frames at once
    send 500B from A to B every 2ms
    send 500B from B to A poisson 2ms      # at random, with this mean
    send 1500B from B to A nonstop at 9s   # the next is offered when the last has gone

Lines can come in any order. A `send` begins `at` 0 unless it says otherwise. Its `count` is 1, or
with `every`, `poisson` or `nonstop`, unlimited. A frame's size is all that goes on the wire, so add
any preamble yourself. A station can also be `at` 0% to 100% of the cable, with up to six decimals.
That's rounded down to a micrometer.

| Setting | Default | Meaning |
|-|-|-|
| `cable` | required | the cable's length |
| `duration` | required | how long to simulate |
| `speed` | `200m/us` | how fast a signal travels |
| `rate` | `10Mbps` | the bit rate |
| `gap` | `96bits` | how long a station has to hear quiet before it starts |
| `jam` | `32bits` | how long it jams after hearing a collision |
| `slot` | `512bits` | after a frame's nth collision, it waits 0 to 2^n - 1 slots |
| `doublings` | `10` | the largest n that counts there |
| `attempts` | `16` | a frame is abandoned after this many collisions |
| `starvation` | `100ms` | a station that's stalled for this long is starved |

The units are `ps ns us ms s min h`, `mm cm m km`, `m/s km/s m/us c`, `bps kbps Mbps Gbps` and
`bits B kB`. The clock counts picoseconds, and no length of time can be over 240 hours.

## The report

- **Lost** frames were silently lost: the sender finished without hearing a collision, but another
  signal overlapped the frame at its receiver.
- **Waiting** frames were queued, being sent or still on their way when the run ended.
- **Collisions** are the attempts in which the sender heard one and jammed.
- **Mean delay** runs from a delivered frame's offer until its last bit arrives.
- A **stall** is all the time that a station has frames, added up between one of its own that gets
  through and the next, or the run's start or end. It ends when the attempt that gets through starts.
  A lost or abandoned frame doesn't end it, and an empty queue pauses it, so idle time adds nothing.
  A frame that's being sent or on its way when the run ends counts as getting through, though it isn't
  delivered and might yet be lost. So a run's last stall can be shorter than a longer run would show.
- A station is **starved** if its longest stall is `starvation` or more.
- **Nothing was delivered from** names each station that was offered a frame and has 0 delivered, even
  if it isn't starved or its frames are all still waiting. If there's none, the line is left out.
- **Undetected collisions** are the frames that met another signal without their sender hearing. One
  that's still on its way when the run ends isn't among them.
- A **blind spot** is a `send` whose frames take no longer than the round trip to another sender.

## Speed

The time depends on the number of attempts and of `poisson` offers, and quiet time is free. These are
hours at 10 Mbps, on one 2.1 GHz core with AVX-512. With only AVX2 they take up to 1.3 times as long.

| Stations | Each sends | Frames | Time |
|-|-|-|-|
| 50 on 2.5 km | 64B `poisson 20ms` and 1500B `poisson 100ms` | 11 million | 0.9 s |
| 50 on 10 km | the same | 11 million | 1.4 s |
| 20 on 2.5 km | 64B `nonstop` | 55 million | 0.35 s |
| 1,024 on 2.5 km | 64B `nonstop` | 36 million | 23 s |

The first three need under 1 MB, most of which is the program's code, and the last about 2 MB.
`slow/hours.sh tmp/main` checks the first three's reports.

Each `poisson` offer is drawn even if it only joins the queue, which takes about 8 s for a billion.
To saturate the cable, use `nonstop`. An attempt also costs more when many stations contend at once:
1,000 `nonstop` stations on 2.5 km at 1 Gbps take about 3 s for 20 ms.

There are two simulators, which give the same report. The fast one (src/rounds.stet) settles a whole
round of contenders at once. The plain one (src/simulation.stet) takes one event at a time, and is
several times slower. It's used with `--trace`, with over 1,024 stations, and where a signal takes
over 32 times as long to cross the cable as a station's shortest signal and gap last, which with the
defaults and ordinary frames is over 82 km.

## What's proved, and what's tested

Proved, for every input:
- A backoff is a whole number of slots within its range, and none is given exactly when a frame's
  attempts have run out.
- If two stations listen before they start, one can miss their collision only if its frame takes no
  longer than their round trip. Every `send` for which that's so is found as a blind spot, and marked
  if its frames can be lost. So among signals that listen and jam as below, a whole frame from any
  other `send` reaches its receiver intact.
- In the plain simulator:
  - The cable lets a station start exactly when no signal that was ever sent is heard there, or was
    within the gap. It keeps each new signal, and forgets only those that can't matter.
  - Each frame on the cable stops at the first edge that reaches its sender, and a full jam follows.
    No sender jams otherwise.
  - Asked in time, the cable finds a whole frame garbled exactly when another station's signal is at
    the receiver at the same instant. No later start changes that answer.
- In the fast simulator, of all the signals in a run:
  - A frame that it judges to be delivered met no other station's signal at its receiver. That the
    report counts just those frames as delivered is only tested.
  - No station starts while it hears a signal, or within the gap after one.
  - Each frame stops at the first edge that reaches its sender, and a full jam follows. No sender
    jams otherwise.
  - Once a station is ready, it starts at the first moment that it may. When it's next ready, after
    its own signal, is only tested.
  - Those hold for the shortcuts too: a lone frame, a nonstop burst and a colliding pair.
- Each step that counts frames counts them once: removing one from a queue, skipping a burst, and
  adding an attempt or a flow's deliveries to a tally. The shortcut for a lone frame or a burst counts
  as many deliveries as it takes frames. That the steps add up over a run is only checked, as below.
- A tally counts each attempt under its own fate, so a lost frame can't be added as a delivered one.
- Each frame that's added to a tally, and the one that's left at the run's end, lengthens the stall by
  just its time at the head of the queue. An attempt that gets through ends the stall at its start, and
  no other attempt ends it. That frames are added in order, so that these steps give the whole run's
  stalls, is only tested, and so are the stalls within a nonstop burst.

The rules are in src/laws.stet. Each simulator keeps a list of its signals that only proofs can see,
and they're proved of that list. They say nothing of a run that panics or never ends.

Checked on every run: each station's offered frames equal its delivered, abandoned, lost and waiting
ones. The plain simulator also checks that its starts come in order, and that it asks about each
frame before the cable could forget what garbled it.

Only tested:
- That the plain simulator puts its parts together properly: it asks the cable at the right moments,
  and reports the signals that the cable has. Each attempt, count and stall is compared, on small
  random scenarios, with a model that moves signals along a row of cells one picosecond at a time
  (src/model.tests).
- That a frame which the fast simulator counts as lost really was garbled.
- That the two simulators give the same report, and that its counts, delays, stalls and first loss
  are right. Both are compared with a second model, which follows each edge to each station and has
  its own queues and tallies (src/edge_model.tests). The random scenarios have up to 130 stations,
  and last from picoseconds to 240 hours.
- That the report names just the stations that are starved, and just those with nothing delivered.
- That a run which is stopped early reports all that had happened by then.
- That each signal in a run has its own `send`'s sender and length, which the proof about blind spots
  takes as given. So that a report with no blind spot shows no lost frame is tested too.
- That each blind spot can really happen, and that the frame size it suggests is the smallest safe one.
- The randomness of backoffs and offers, reading scenarios, and the report's arithmetic and wording.
