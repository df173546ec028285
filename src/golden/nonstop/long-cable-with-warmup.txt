cable 2000km
duration 25ms
warmup 12ms
station A at 0
station B at 100%
send 64B from A to B nonstop
--- cablesim
Simulated 25ms at 10Mbps, leaving out the first 12ms. The longest round trip between stations is 20ms.

Station  Offered  Delivered  Abandoned  Lost  Waiting  Collisions  Throughput  Mean delay  Longest stall
A            379        213          0     0      166           0   8.389Mbps     10.06ms          9.6us
B              0          0          0     0        0           0           0           -              0
(all)        379        213          0     0      166           0   8.389Mbps     10.06ms          9.6us

Throughput: 8.389Mbps, or 83.9% of the bit rate.
Starvation: no station went 100ms or more with frames to send and none getting through.
Undetected collisions: none.

Blind spots: none. Every sender hears all of its collisions.
