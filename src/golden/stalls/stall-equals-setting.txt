cable 20km
station A at 0
station B at 20km
duration 10ms
starvation 153.6us
send 64B from A to B every 1ms count 6
send 64B from B to A at 90us every 1ms count 2
send 64B from B to A at 3090us every 1ms count 3
--- cablesim
Simulated 10ms at 10Mbps. The longest round trip between stations is 200us.

Station  Offered  Delivered  Abandoned  Lost  Waiting  Collisions  Throughput  Mean delay  Longest stall
A              6          1          0     5        0           0    51.2kbps     151.2us        153.6us
B              5          5          0     0        0           5     256kbps       222us         70.8us
(all)         11          6          0     5        0           5   307.2kbps     210.2us        153.6us

Throughput: 307.2kbps, or 3.1% of the bit rate.
Starvation: A went 153.6us or more with frames to send and none getting through.
Undetected collisions: 5, of which 5 silently lost the frame and 0 left it intact.
  First loss: at 0us, 64B from A to B, try 1: silently lost, garbled by B

Blind spots: frames of at least 251B would have none.
  64B from A to B can be silently lost: it's sent in 51.2us, and the round trip to B is 200us.
  64B from B to A can be silently lost: it's sent in 51.2us, and the round trip to A is 200us.
  64B from B to A can be silently lost: it's sent in 51.2us, and the round trip to A is 200us.
