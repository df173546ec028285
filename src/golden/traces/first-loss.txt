cable 40km
duration 1ms
station east at 100%
station hub at 50%
station west at 0
station near at 25%
send 100B from west to hub
send 16B from east to hub at 20us
send 8B from near to hub at 40us
send 8B from near to hub at 600us
--- cablesim --trace
at 20us, 16B from east to hub, try 1: silently lost, garbled by west
at 40us, 8B from near to hub, try 1: delivered, though it crossed another signal unnoticed
at 0us, 100B from west to hub, try 1: silently lost, garbled by east
at 600us, 8B from near to hub, try 1: delivered

Simulated 1ms at 10Mbps. The longest round trip between stations is 400us.

Station  Offered  Delivered  Abandoned  Lost  Waiting  Collisions  Throughput  Mean delay  Longest stall
east           1          0          0     1        0           0           0           -         12.8us
hub            0          0          0     0        0           0           0           -              0
west           1          0          0     1        0           0           0           -           80us
near           2          2          0     0        0           0     128kbps      56.4us              0
(all)          4          2          0     2        0           0     128kbps      56.4us           80us

Throughput: 128kbps, or 1.3% of the bit rate.
Starvation: no station went 100ms or more with frames to send and none getting through.
  Nothing was delivered from east, west.
Undetected collisions: 3, of which 2 silently lost the frame and 1 left it intact.
  First loss: at 20us, 16B from east to hub, try 1: silently lost, garbled by west

Blind spots: frames of at least 501B would have none.
  100B from west to hub can be silently lost: it's sent in 80us, and the round trip to east is 400us.
  16B from east to hub can be silently lost: it's sent in 12.8us, and the round trip to west is 400us.
  8B from near to hub can be silently lost: it's sent in 6.4us, and the round trip to east is 300us.
  8B from near to hub can be silently lost: it's sent in 6.4us, and the round trip to east is 300us.
