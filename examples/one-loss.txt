# One silent loss, to follow with --trace. B starts before A's frame has reached it, and A has
# finished long before B's jam gets back.
cable 20km
duration 1ms

station A at 0
station B at 20km

send 64B from A to B
send 64B from B to A at 90us
