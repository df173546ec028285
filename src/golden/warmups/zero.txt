cable 1km
duration 1ms
station A at 0
station B at 100%
warmup 0
send 64B from A to B
--- cablesim
Simulated 1ms at 10Mbps. The longest round trip between stations is 10us.

Station  Offered  Delivered  Abandoned  Lost  Waiting  Collisions  Throughput  Mean delay  Longest stall
A              1          1          0     0        0           0     512kbps      56.2us              0
B              0          0          0     0        0           0           0           -              0
(all)          1          1          0     0        0           0     512kbps      56.2us              0

Throughput: 512kbps, or 5.1% of the bit rate.
Starvation: no station went 100ms or more with frames to send and none getting through.
Undetected collisions: none.

Blind spots: none. Every sender hears all of its collisions.
