cable 1km
duration 10ms
station A at 0
station B at 100%
warmup 2ms
send 64B from A to B count 5
send 64B from B to A count 5
send 1000B from A to B at 2ms every 2ms
--- cablesim
Simulated 10ms at 10Mbps, leaving out the first 2ms. The longest round trip between stations is 10us.

Station  Offered  Delivered  Abandoned  Lost  Waiting  Collisions  Throughput  Mean delay  Longest stall
A              4          4          0     0        0           0       4Mbps       805us          441us
B              0          0          0     0        0           0           0           -           74us
(all)          4          4          0     0        0           0       4Mbps       805us          441us

Throughput: 4Mbps, or 40.0% of the bit rate.
Starvation: no station went 100ms or more with frames to send and none getting through.
Undetected collisions: none.

Blind spots: none. Every sender hears all of its collisions.
