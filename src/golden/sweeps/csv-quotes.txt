vary where 50% 20km
vary T 60us 1ms
cable 20km
duration $T
starvation 50us
station a,"b" at 0
station $B at $where
send 64B from a,"b" to $B
send 64B from $B to a,"b" at 45us
--- cablesim --csv
where,T,seed,offered,delivered,abandoned,lost,waiting,collisions,undetected,throughput_bps,mean_delay_s,longest_stall_s,blind_spots,starved,nothing_delivered
50%,0.00006,1,2,0,0,0,2,1,0,0,,0.000015,2,,"a,""b"" $B"
50%,0.001,1,2,1,0,1,0,1,1,512000,0.000167,0.0000658,2,"a,""b"" $B","a,""b"""
20000,0.00006,1,2,0,0,0,2,0,0,0,,0,2,,"a,""b"" $B"
20000,0.001,1,2,2,0,0,0,0,2,1024000,0.0001512,0,2,,
