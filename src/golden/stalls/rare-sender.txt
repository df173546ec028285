cable 20km
station A at 0
station B at 20km
duration 10s
send 64B from A to B every 10ms
send 64B from B to A at 90us every 10ms
--- cablesim
Simulated 10s at 10Mbps. The longest round trip between stations is 200us.

Station  Offered  Delivered  Abandoned  Lost  Waiting  Collisions  Throughput  Mean delay  Longest stall
A           1000          0          0  1000        0           0           0           -         51.2ms
B           1000       1000          0     0        0        1000    51.2kbps       222us         70.8us
(all)       2000       1000          0  1000        0        1000    51.2kbps       222us         51.2ms

Throughput: 51.2kbps, or 0.5% of the bit rate.
Starvation: no station went 100ms or more with frames to send and none getting through.
  Nothing was delivered from A.
Undetected collisions: 1000, of which 1000 silently lost the frame and 0 left it intact.
  First loss: at 0us, 64B from A to B, try 1: silently lost, garbled by B

Blind spots: frames of at least 251B would have none.
  64B from A to B can be silently lost: it's sent in 51.2us, and the round trip to B is 200us.
  64B from B to A can be silently lost: it's sent in 51.2us, and the round trip to A is 200us.
