# Losses against cable length, for short frames and for ones that are long enough for 20km.
vary length 1km 5km 20km
vary size 64B 251B

cable $length
duration 1s

station A at 0%
station B at 100%

send $size from A to B poisson 1ms
send $size from B to A poisson 1ms
