cable 30km
speed 0.77c
rate 3Mbps
gap 0
jam 48bits
duration 2ms
station A at 0
station B at 90%
station C at 100%
send 300B from A to C at 500us
send 1001bits from A to B at 1.6ms
send 16B from B to C
send 16B from A to B
--- cablesim --trace
at 0us, 16B from A to B, try 1: delivered, though it crossed another signal unnoticed
at 0us, 16B from B to C, try 1: delivered, though it crossed another signal unnoticed
at 500us, 300B from A to C, try 1: delivered
at 1600us, 1001bits from A to B, try 1: still on its way

Simulated 2ms at 3Mbps. The longest round trip between stations is 259.9us.

Station  Offered  Delivered  Abandoned  Lost  Waiting  Collisions  Throughput  Mean delay  Longest stall
A              3          2          0     0        1           0   1.264Mbps     544.8us              0
B              1          1          0     0        0           0      64kbps     55.66us              0
C              0          0          0     0        0           0           0           -              0
(all)          4          3          0     0        1           0   1.328Mbps     381.8us              0

Throughput: 1.328Mbps, or 44.3% of the bit rate.
Starvation: no station went 100ms or more with frames to send and none getting through.
Undetected collisions: 2, of which 0 silently lost the frame and 2 left it intact.

Blind spots: frames of at least 88B would have none.
  16B from B to C can collide unnoticed, but arrives: it's sent in 42.67us, and the round trip to A is 233.9us.
  16B from A to B can be silently lost: it's sent in 42.67us, and the round trip to B is 233.9us.
