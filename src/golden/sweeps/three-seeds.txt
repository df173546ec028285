cable 500m
duration 2ms
starvation 1.5ms
station ann at 0
station bob at 500m
send 200B from ann to bob nonstop
send 200B from bob to ann nonstop
--- cablesim --runs 3 --seed 5
Points: 1. Runs of each: 3, from seed 5. Counts are totals over the runs.

Offered  Delivered  Abandoned  Lost  Waiting  Collisions  Undetected  Throughput   Lowest  Highest  Mean delay  Longest stall  Blind spots
     35         29          0     0        6          36           0   7.733Mbps  7.2Mbps    8Mbps     203.6us            2ms            0

Starved: ann.
Nothing delivered: ann.
