cable 20km
duration 100ms
warmup 500us
station A at 0
station B at 20km
send 64B from A to B every 1ms
send 64B from B to A at 1090us every 1ms
--- cablesim
Simulated 100ms at 10Mbps, leaving out the first 500us. The longest round trip between stations is 200us.

Station  Offered  Delivered  Abandoned  Lost  Waiting  Collisions  Throughput  Mean delay  Longest stall
A             99          0          0    99        0           0           0           -        5.069ms
B             99         99          0     0        0          99   509.4kbps       222us         70.8us
(all)        198         99          0    99        0          99   509.4kbps       222us        5.069ms

Throughput: 509.4kbps, or 5.1% of the bit rate.
Starvation: no station went 100ms or more with frames to send and none getting through.
  Nothing was delivered from A.
Undetected collisions: 99, of which 99 silently lost the frame and 0 left it intact.
  First loss: at 1000us, 64B from A to B, try 1: silently lost, garbled by B

Blind spots: frames of at least 251B would have none.
  64B from A to B can be silently lost: it's sent in 51.2us, and the round trip to B is 200us.
  64B from B to A can be silently lost: it's sent in 51.2us, and the round trip to A is 200us.
