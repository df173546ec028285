vary who 5km B
vary pace nonstop
cable 1km
duration 40us
station $who at 0
station C at 100%
send 64B from $who to C $pace
--- cablesim --csv
who,pace,seed,offered,delivered,abandoned,lost,waiting,collisions,undetected,throughput_bps,mean_delay_s,longest_stall_s,blind_spots,starved,nothing_delivered
5000,nonstop,1,1,0,0,0,1,0,0,0,,0,0,,5km
B,nonstop,1,1,0,0,0,1,0,0,0,,0,0,,B
