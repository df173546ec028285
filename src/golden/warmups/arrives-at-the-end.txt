cable 1km
duration 1ms
station A at 0
station B at 100%
warmup 56.2us
send 64B from A to B
send 125B from B to A at 500us
--- cablesim
Simulated 1ms at 10Mbps, leaving out the first 56.2us. The longest round trip between stations is 10us.

Station  Offered  Delivered  Abandoned  Lost  Waiting  Collisions  Throughput  Mean delay  Longest stall
A              0          0          0     0        0           0           0           -              0
B              1          1          0     0        0           0    1.06Mbps       105us              0
(all)          1          1          0     0        0           0    1.06Mbps       105us              0

Throughput: 1.06Mbps, or 10.6% of the bit rate.
Starvation: no station went 100ms or more with frames to send and none getting through.
Undetected collisions: none.

Blind spots: none. Every sender hears all of its collisions.
