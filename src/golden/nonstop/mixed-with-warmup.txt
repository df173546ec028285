cable 1km
duration 50ms
warmup 7ms
station A at 0
station B at 100%
station C at 50%
send 64B from A to B nonstop
send 200B from A to C nonstop count 90
send 1500B from A to B at 5ms every 20ms
send 100B from C to A at 30ms
--- cablesim
Simulated 50ms at 10Mbps, leaving out the first 7ms. The longest round trip between stations is 10us.

Station  Offered  Delivered  Abandoned  Lost  Waiting  Collisions  Throughput  Mean delay  Longest stall
A            552        551          0     0        1           1    8.74Mbps     114.7us          122us
B              0          0          0     0        0           0           0           -              0
C              1          1          0     0        0           1    18.6kbps     128.4us         45.9us
(all)        553        552          0     0        1           2   8.758Mbps     114.7us          122us

Throughput: 8.758Mbps, or 87.6% of the bit rate.
Starvation: no station went 100ms or more with frames to send and none getting through.
Undetected collisions: none.

Blind spots: none. Every sender hears all of its collisions.
