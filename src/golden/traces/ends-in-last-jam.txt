cable 2km
duration 12us
attempts 1
starvation 12us
station A at 0
station B at 100%
send 64B from A to B
send 64B from B to A
--- cablesim --trace
at 0us, 64B from A to B, try 1: heard a collision at 10us, still jamming
at 0us, 64B from B to A, try 1: heard a collision at 10us, still jamming

Simulated 12us at 10Mbps. The longest round trip between stations is 20us.

Station  Offered  Delivered  Abandoned  Lost  Waiting  Collisions  Throughput  Mean delay  Longest stall
A              1          0          0     0        1           1           0           -           12us
B              1          0          0     0        1           1           0           -           12us
(all)          2          0          0     0        2           2           0           -           12us

Throughput: 0, or 0.0% of the bit rate.
Starvation: A, B went 12us or more with frames to send and none getting through.
  Nothing was delivered from A, B.
Undetected collisions: none.

Blind spots: none. Every sender hears all of its collisions.
