cable 20km
duration 3ms
starvation 150us
station west at 0
station middle at 33.333333%
station east at 100%
send 64B from west to east every $period
send 64B from east to west at 90us every $period
send 300B from middle to west at 400us count 2
vary period 1ms 0.3ms 5ms   # kept in this order
--- cablesim --runs 2
Points: 3. Runs of each: 2, from seed 1. Counts are totals over the runs.

period  Offered  Delivered  Abandoned  Lost  Waiting  Collisions  Undetected  Throughput     Lowest    Highest  Mean delay  Longest stall  Blind spots
1ms          16         10          0     6        0           6           6   2.112Mbps  2.112Mbps  2.112Mbps     292.5us        153.6us            2
0.3ms        44         18          0     8       18          35          10   2.795Mbps  2.624Mbps  2.965Mbps     501.9us         2.61ms            2
5ms           8          6          0     2        0           2           2   1.771Mbps  1.771Mbps  1.771Mbps     339.4us         70.8us            2

Starved with period=1ms: west.
Nothing delivered with period=1ms: west.
Starved with period=0.3ms: west, middle, east.
Nothing delivered with period=5ms: west.
