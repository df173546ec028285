# The capture effect. The winner of a collision starts its next frame with a fresh backoff, while
# the loser's keeps growing, so each station is shut out for long stretches.
cable 500m
duration 10s

station ann at 0
station bob at 500m

send 1500B from ann to bob nonstop
send 1500B from bob to ann nonstop
