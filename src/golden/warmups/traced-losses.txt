cable 20km
duration 3ms
station A at 0
station B at 100%
warmup 1ms
send 64B from A to B
send 64B from B to A at 90us
send 64B from A to B at 600us
send 64B from A to B at 1.5ms
send 64B from B to A at 1.59ms
send 64B from A to B at 2.5ms
--- cablesim --trace
at 0us, 64B from A to B, try 1: silently lost, garbled by B
at 90us, 64B from B to A, try 1: heard a collision at 100us, jammed until 103.2us, backed off 0 slots
at 160.8us, 64B from B to A, try 2: delivered
at 600us, 64B from A to B, try 1: delivered
at 1500us, 64B from A to B, try 1: silently lost, garbled by B
at 1590us, 64B from B to A, try 1: heard a collision at 1600us, jammed until 1603.2us, backed off 0 slots
at 1660.8us, 64B from B to A, try 2: delivered
at 2500us, 64B from A to B, try 1: delivered

Simulated 3ms at 10Mbps, leaving out the first 1ms. The longest round trip between stations is 200us.

Station  Offered  Delivered  Abandoned  Lost  Waiting  Collisions  Throughput  Mean delay  Longest stall
A              2          1          0     1        0           0     256kbps     151.2us         51.2us
B              1          1          0     0        0           1     256kbps       222us         70.8us
(all)          3          2          0     1        0           1     512kbps     186.6us         70.8us

Throughput: 512kbps, or 5.1% of the bit rate.
Starvation: no station went 100ms or more with frames to send and none getting through.
Undetected collisions: 1, of which 1 silently lost the frame and 0 left it intact.
  First loss: at 1500us, 64B from A to B, try 1: silently lost, garbled by B

Blind spots: frames of at least 251B would have none.
  64B from A to B can be silently lost: it's sent in 51.2us, and the round trip to B is 200us.
  64B from B to A can be silently lost: it's sent in 51.2us, and the round trip to A is 200us.
  64B from A to B can be silently lost: it's sent in 51.2us, and the round trip to B is 200us.
  64B from A to B can be silently lost: it's sent in 51.2us, and the round trip to B is 200us.
  64B from B to A can be silently lost: it's sent in 51.2us, and the round trip to A is 200us.
  64B from A to B can be silently lost: it's sent in 51.2us, and the round trip to B is 200us.
