vary length 2.5km 20km
vary rate 3Mbps 0.1Gbps
cable $length
rate $rate
duration 0.7ms
starvation 0.3ms
station A at 0
station B at 100%
send 64B from A to B count 3
send 0.1kB from B to A count 2
--- cablesim --csv --runs 2 --seed 7
length,rate,seed,offered,delivered,abandoned,lost,waiting,collisions,undetected,throughput_bps,mean_delay_s,longest_stall_s,blind_spots,starved,nothing_delivered
2500,3000000,7,5,0,0,0,5,6,0,0,,0.0007,0,A B,A B
2500,3000000,8,5,1,0,0,4,5,0,1142857,0.000666833335,0.0007,0,A B,A
2500,100000000,7,5,2,0,3,0,7,3,1874286,0.00009558,0.00009092,2,,
2500,100000000,8,5,1,0,4,0,8,4,1142857,0.00021416,0.00019366,2,,A
20000,3000000,7,5,0,0,0,5,6,0,0,,0.0007,1,A B,A B
20000,3000000,8,5,0,0,0,5,4,0,0,,0.0007,1,A B,A B
20000,100000000,7,5,5,0,0,0,0,5,4480000,0.000111712,0.00000096,2,,
20000,100000000,8,5,5,0,0,0,0,5,4480000,0.000111712,0.00000096,2,,
