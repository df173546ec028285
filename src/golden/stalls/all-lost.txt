cable 20km
station A at 0
station B at 20km
duration 10s
send 64B from A to B every 1ms
send 64B from B to A at 90us every 1ms
--- cablesim
Simulated 10s at 10Mbps. The longest round trip between stations is 200us.

Station  Offered  Delivered  Abandoned   Lost  Waiting  Collisions  Throughput  Mean delay  Longest stall
A          10000          0          0  10000        0           0           0           -          512ms
B          10000      10000          0      0        0       10000     512kbps       222us         70.8us
(all)      20000      10000          0  10000        0       10000     512kbps       222us          512ms

Throughput: 512kbps, or 5.1% of the bit rate.
Starvation: A went 100ms or more with frames to send and none getting through.
  Nothing was delivered from A.
Undetected collisions: 10000, of which 10000 silently lost the frame and 0 left it intact.
  First loss: at 0us, 64B from A to B, try 1: silently lost, garbled by B

Blind spots: frames of at least 251B would have none.
  64B from A to B can be silently lost: it's sent in 51.2us, and the round trip to B is 200us.
  64B from B to A can be silently lost: it's sent in 51.2us, and the round trip to A is 200us.
