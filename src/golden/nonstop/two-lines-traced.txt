cable 1km
duration 400us
station A at 0
station B at 100%
send 64B from A to B nonstop count 3
send 32B from A to B nonstop
send 10B from A to B at 51.2us
--- cablesim --trace
at 0us, 64B from A to B, try 1: delivered
at 60.8us, 32B from A to B, try 1: delivered
at 96us, 64B from A to B, try 1: delivered
at 156.8us, 10B from A to B, try 1: delivered
at 174.4us, 32B from A to B, try 1: delivered
at 209.6us, 64B from A to B, try 1: delivered
at 270.4us, 32B from A to B, try 1: delivered
at 305.6us, 32B from A to B, try 1: delivered
at 340.8us, 32B from A to B, try 1: delivered
at 376us, 32B from A to B, try 1: still being sent

Simulated 400us at 10Mbps. The longest round trip between stations is 10us.

Station  Offered  Delivered  Abandoned  Lost  Waiting  Collisions  Throughput  Mean delay  Longest stall
A             10          9          0     0        1           0    7.24Mbps     87.31us          9.6us
B              0          0          0     0        0           0           0           -              0
(all)         10          9          0     0        1           0    7.24Mbps     87.31us          9.6us

Throughput: 7.24Mbps, or 72.4% of the bit rate.
Starvation: no station went 100ms or more with frames to send and none getting through.
Undetected collisions: none.

Blind spots: none. Every sender hears all of its collisions.
