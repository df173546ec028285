cable 20km
station A at 0
station B at 20km
duration 10ms
send 64B from A to B
send 64B from B to A at 90us
send 64B from B to A at 1ms
send 64B from A to B at 1110us nonstop count 40
--- cablesim
Simulated 10ms at 10Mbps. The longest round trip between stations is 200us.

Station  Offered  Delivered  Abandoned  Lost  Waiting  Collisions  Throughput  Mean delay  Longest stall
A             41         40          0     1        0           0   2.048Mbps     161.8us          102us
B              2          2          0     0        0           1   102.4kbps     186.6us         70.8us
(all)         43         42          0     1        0           1    2.15Mbps       163us          102us

Throughput: 2.15Mbps, or 21.5% of the bit rate.
Starvation: no station went 100ms or more with frames to send and none getting through.
Undetected collisions: 1, of which 1 silently lost the frame and 0 left it intact.
  First loss: at 0us, 64B from A to B, try 1: silently lost, garbled by B

Blind spots: frames of at least 251B would have none.
  64B from A to B can be silently lost: it's sent in 51.2us, and the round trip to B is 200us.
  64B from B to A can be silently lost: it's sent in 51.2us, and the round trip to A is 200us.
  64B from B to A can be silently lost: it's sent in 51.2us, and the round trip to A is 200us.
  64B from A to B can be silently lost: it's sent in 51.2us, and the round trip to B is 200us.
