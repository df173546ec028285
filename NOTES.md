# Notes

## Open questions
- **Does a station hear a signal at the very instant that it arrives?** Here it doesn't, so it may
  start at that instant, and then detects the collision at once. This tie is common: a station that
  defers to a frame is ready exactly when the same sender's next frame reaches it. If it heard that
  one, a busy sender would keep the cable forever without a collision, which real Ethernet doesn't do.
- **Is a collision "undetected" if the frame still arrives?** On a long cable, two short frames can
  pass through each other away from their receivers. Here that's an undetected collision, and the
  frames are delivered. Only a frame that's overlapped at its receiver is silently lost.
- **Whom is a frame for?** The spec doesn't say. Here each has one receiver, and there's no broadcast.

## Rules that must always hold
1. A station receives a frame only if no other signal overlapped it at that station's position.
2. No station starts while it hears a signal.
3. Every offered frame is counted exactly once: delivered, abandoned, silently lost or still waiting.
4. A sender that hears another signal jams, and tries again after a random wait that grows.
5. If I'm told that my layout has no blind spot, no frame is ever silently lost on it.
6. The same scenario and seed give me the same report.
