# Notes

## Open questions
None.

## Rules that must always hold
1. A suspicion's deadline shortens only for distinct accusers, however often one repeats itself, and
   never because the node got better or a restore grew old.
2. A refutation with a higher counter always cancels an older suspicion.
3. A node's worsening health never shortens its probe timeout.
4. Nobody is removed without an accuser, or before the deadline to refute has passed.
5. One overloaded machine doesn't make the healthy ones remove each other.
6. A crashed node is removed in the end by every node that keeps running.
7. The same script and seed always give the same report.
8. Worse health, or more recent restores, never gives a new suspicion a shorter wait.

## Other rules
- A packet takes 1 to 10 ms, plus any lag, so packets can overtake each other. Loss and lag are
  decided as it's sent. Overlapping lags add up, and overlapping losses are separate chances.
- A fault is in force from its start up to, but not including, its end. One that would start when
  the run is already over is a mistake in the script.
- The report calls a node slow only while its lag is above zero, and rounds times down to the
  millisecond.
- A node's name is made of ASCII letters, digits, `-`, `_` and `.`.
- Every node starts out knowing and trusting all the others. None joins later, and none restarts.
- A node that wakes from a stall reads its waiting packets before it looks at its timers. It counts
  the stall from the alarm that it slept through.
- An answer or a refutation that arrives at the very moment of its deadline is in time.
- A probe that's answered late, or through a helper, accuses nobody but costs one point of health.
- A wait runs from when this node first heard an accusation at that counter. Only the first four
  distinct accusers are kept as evidence, and an accuser's health is shown but not weighed.
- A wait is multiplied by two factors, which are fixed when the suspicion begins. Time spent stalled
  is added afterwards. A removal's evidence has a line for each factor above 1, health first.
- The factor for the node's own health is 1 at 8 or 7, 2 at 6 or 5, and 4 below that. That's its
  health after the cost of its own failed probe, or before it read the packet with the accusation.
- The factor for its own restores of that peer is 1, 2, 4 or 8, for none, one, two or more that are
  less than ten minutes old. A restore by the accusing packet counts, and a cleared suspicion doesn't.
- A removal isn't passed on. Each node removes a peer when its own deadline passes.
- Each time that a node has probed all its peers, it pings one that it has removed, both directly
  and through one helper. Each is told the first accusation, so the helper may suspect that peer
  until it refutes.
- The summary counts a removal for each node that made it, and again if it's repeated after a restore.
