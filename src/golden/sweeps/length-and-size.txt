vary length 1km 20km
vary size 64B 251B
cable $length
duration 2ms
station A at 0%
station B at 100%
send $size from A to B
send $size from B to A at 90us
--- cablesim
Points: 4. Runs of each: 1, from seed 1. Counts are totals over the runs.

length  size  Offered  Delivered  Abandoned  Lost  Waiting  Collisions  Undetected  Throughput     Lowest    Highest  Mean delay  Longest stall  Blind spots
1km     64B         2          2          0     0        0           0           0     512kbps    512kbps    512kbps      56.2us              0            0
1km     251B        2          2          0     0        0           0           0   2.008Mbps  2.008Mbps  2.008Mbps     268.5us        125.4us            0
20km    64B         2          1          0     1        0           1           1     256kbps    256kbps    256kbps       222us         70.8us            2
20km    251B        2          2          0     0        0           8           0   2.008Mbps  2.008Mbps  2.008Mbps     1.717ms        1.554ms            0

Nothing delivered with length=20km size=64B: A.
