# 10 Mbps Ethernet on a cable that's eight times too long for its shortest frames.
cable 20km
duration 1h

station west at 0
station middle at 10km
station east at 20km

send 64B from west to east poisson 1ms
send 64B from east to middle poisson 1ms
send 1500B from middle to west every 10ms
