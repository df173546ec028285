vary length 20km
cable $length
duration 1ms
station A at 0
station B at 100%
send 64B from A to B
send 64B from B to A at 90us
--- cablesim --trace
at 0us, 64B from A to B, try 1: silently lost, garbled by B
at 90us, 64B from B to A, try 1: heard a collision at 100us, jammed until 103.2us, backed off 0 slots
at 160.8us, 64B from B to A, try 2: delivered

Simulated 1ms at 10Mbps. The longest round trip between stations is 200us.

Station  Offered  Delivered  Abandoned  Lost  Waiting  Collisions  Throughput  Mean delay  Longest stall
A              1          0          0     1        0           0           0           -         51.2us
B              1          1          0     0        0           1     512kbps       222us         70.8us
(all)          2          1          0     1        0           1     512kbps       222us         70.8us

Throughput: 512kbps, or 5.1% of the bit rate.
Starvation: no station went 100ms or more with frames to send and none getting through.
  Nothing was delivered from A.
Undetected collisions: 1, of which 1 silently lost the frame and 0 left it intact.
  First loss: at 0us, 64B from A to B, try 1: silently lost, garbled by B

Blind spots: frames of at least 251B would have none.
  64B from A to B can be silently lost: it's sent in 51.2us, and the round trip to B is 200us.
  64B from B to A can be silently lost: it's sent in 51.2us, and the round trip to A is 200us.
