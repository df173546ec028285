cable 2km
duration 2012us
attempts 1
starvation 30us
station west at 0
station middle at 1km
station east at 2km
send 64B from east to middle every 1ms
send 64B from west to middle every 1ms
--- cablesim
Simulated 2.012ms at 10Mbps. The longest round trip between stations is 20us.

Station  Offered  Delivered  Abandoned  Lost  Waiting  Collisions  Throughput  Mean delay  Longest stall
west           3          0          2     0        1           3           0           -         38.4us
middle         0          0          0     0        0           0           0           -              0
east           3          0          2     0        1           3           0           -         38.4us
(all)          6          0          4     0        2           6           0           -         38.4us

Throughput: 0, or 0.0% of the bit rate.
Starvation: west, east went 30us or more with frames to send and none getting through.
  Nothing was delivered from west, east.
Undetected collisions: none.

Blind spots: none. Every sender hears all of its collisions.
