cable 2km
duration 4ms
station A at 0
station B at 100%
starvation 500us
warmup 2ms
send 1500B from A to B
send 64B from B to A at 100us
send 250B from B to A at 3ms
--- cablesim
Simulated 4ms at 10Mbps, leaving out the first 2ms. The longest round trip between stations is 20us.

Station  Offered  Delivered  Abandoned  Lost  Waiting  Collisions  Throughput  Mean delay  Longest stall
A              0          0          0     0        0           0           0           -              0
B              1          1          0     0        0           0       1Mbps       210us         1.12ms
(all)          1          1          0     0        0           0       1Mbps       210us         1.12ms

Throughput: 1Mbps, or 10.0% of the bit rate.
Starvation: B went 500us or more with frames to send and none getting through.
Undetected collisions: none.

Blind spots: none. Every sender hears all of its collisions.
