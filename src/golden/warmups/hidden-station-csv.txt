vary w 0 500us
cable 20km
duration 100ms
warmup $w
station A at 0
station B at 20km
send 64B from A to B every 1ms
send 64B from B to A at 1090us every 1ms
--- cablesim --csv
w,seed,offered,delivered,abandoned,lost,waiting,collisions,undetected,throughput_bps,mean_delay_s,longest_stall_s,blind_spots,starved,nothing_delivered
0,1,199,100,0,99,0,99,99,512000,0.000221292,0.0050688,2,,
0.0005,1,198,99,0,99,0,99,99,509427,0.000222,0.0050688,2,,A
