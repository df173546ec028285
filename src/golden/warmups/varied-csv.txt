vary skip 0 1ms
cable 2km
duration 4ms
station A at 0
station B at 100%
warmup $skip
send 64B from A to B count 2
send 64B from B to A count 2
send 500B from A to B at 1ms every 1ms
--- cablesim --csv --seed 2
skip,seed,offered,delivered,abandoned,lost,waiting,collisions,undetected,throughput_bps,mean_delay_s,longest_stall_s,blind_spots,starved,nothing_delivered
0,2,7,7,0,0,0,6,0,3512000,0.000335257143,0.0002616,0,,
0.001,2,3,3,0,0,0,0,0,4000000,0.00041,0.0002616,0,,
