cable 20km
station A at 0
station B at 20km
duration 2080us
send 64B from A to B every 1ms
send 64B from B to A at 90us every 1ms
--- cablesim
Simulated 2.08ms at 10Mbps. The longest round trip between stations is 200us.

Station  Offered  Delivered  Abandoned  Lost  Waiting  Collisions  Throughput  Mean delay  Longest stall
A              3          0          0     2        1           0           0           -        102.4us
B              2          2          0     0        0           2   492.3kbps       222us         70.8us
(all)          5          2          0     2        1           2   492.3kbps       222us        102.4us

Throughput: 492.3kbps, or 4.9% of the bit rate.
Starvation: no station went 100ms or more with frames to send and none getting through.
  Nothing was delivered from A.
Undetected collisions: 2, of which 2 silently lost the frame and 0 left it intact.
  First loss: at 0us, 64B from A to B, try 1: silently lost, garbled by B

Blind spots: frames of at least 251B would have none.
  64B from A to B can be silently lost: it's sent in 51.2us, and the round trip to B is 200us.
  64B from B to A can be silently lost: it's sent in 51.2us, and the round trip to A is 200us.
