vary skip 0 1ms 3ms
cable 2km
duration 4ms
station A at 0
station B at 100%
warmup $skip
send 64B from A to B count 2
send 64B from B to A count 2
send 500B from A to B at 1ms every 1ms
--- cablesim --runs 2
Points: 3. Runs of each: 2, from seed 1. Counts are totals over the runs.

skip  Offered  Delivered  Abandoned  Lost  Waiting  Collisions  Undetected  Throughput     Lowest    Highest  Mean delay  Longest stall  Blind spots
0          14         14          0     0        0          10           0   3.512Mbps  3.512Mbps  3.512Mbps     318.6us        261.6us            0
1ms         6          6          0     0        0           0           0       4Mbps      4Mbps      4Mbps       410us        261.6us            0
3ms         2          2          0     0        0           0           0       4Mbps      4Mbps      4Mbps       410us        261.6us            0
