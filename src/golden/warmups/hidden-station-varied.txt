vary w 0 500us
cable 20km
duration 100ms
warmup $w
station A at 0
station B at 20km
send 64B from A to B every 1ms
send 64B from B to A at 1090us every 1ms
--- cablesim --runs 2
Points: 2. Runs of each: 2, from seed 1. Counts are totals over the runs.

w      Offered  Delivered  Abandoned  Lost  Waiting  Collisions  Undetected  Throughput     Lowest    Highest  Mean delay  Longest stall  Blind spots
0          398        200          0   198        0         198         198     512kbps    512kbps    512kbps     221.3us        5.069ms            2
500us      396        198          0   198        0         198         198   509.4kbps  509.4kbps  509.4kbps       222us        5.069ms            2

Nothing delivered with w=500us: A.
