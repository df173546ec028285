cable 20km
duration 3ms
warmup 2ms
station A at 0
station B at 20km
station C at 10km
station D at 5km
send 64B from A to B
send 64B from B to A at 90us
send 64B from C to A at 1ms
send 64B from C to A at 2990us
send 64B from D to A at 1500us
--- cablesim
Simulated 3ms at 10Mbps, leaving out the first 2ms. The longest round trip between stations is 200us.

Station  Offered  Delivered  Abandoned  Lost  Waiting  Collisions  Throughput  Mean delay  Longest stall
A              0          0          0     0        0           0           0           -         51.2us
B              0          0          0     0        0           0           0           -         70.8us
C              1          0          0     0        1           0           0           -              0
D              0          0          0     0        0           0           0           -              0
(all)          1          0          0     0        1           0           0           -         70.8us

Throughput: 0, or 0.0% of the bit rate.
Starvation: no station went 100ms or more with frames to send and none getting through.
  Nothing was delivered from A, C.
Undetected collisions: none.

Blind spots: frames of at least 251B would have none.
  64B from A to B can be silently lost: it's sent in 51.2us, and the round trip to B is 200us.
  64B from B to A can be silently lost: it's sent in 51.2us, and the round trip to A is 200us.
  64B from C to A can be silently lost: it's sent in 51.2us, and the round trip to A is 100us.
  64B from C to A can be silently lost: it's sent in 51.2us, and the round trip to A is 100us.
  64B from D to A can collide unnoticed, but arrives: it's sent in 51.2us, and the round trip to B is 150us.
