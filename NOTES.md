# Notes

## Open questions
SPEC.md is a short brief. These are the choices that its owner is most likely to want changed.

- **Is a removal passed on?** Here it isn't. Only accusations and refutations travel, and each node
  removes a peer when its own deadline passes. So one sick node can't order a removal, and a crash
  is reported once for each survivor.
- **Is a removal final?** Here it isn't. A higher counter brings a removed node back, since a
  refutation "always" cancels an older suspicion.
- **Does health change a suspicion's deadline?** Here it only stretches probes. Otherwise getting
  better would shorten a deadline, which only distinct accusers may do. So one node of five that
  lags by 30s still removes healthy peers from its own list. The wait could instead be stretched by
  the health that a node has when the suspicion begins.
- **Should a peer that keeps refuting get longer?** Here each suspicion starts afresh. One node of
  five that lags by 3s is removed and restored some 200 times in ten minutes, counting each remover.
  A longer wait, or one that grows with each restore, would calm that and the removals under heavy
  loss, but would find crashes later.
- **Can a packet be forged?** Here it can't, since only the simulated nodes send any. On a real
  network, one packet could name four accusers that don't exist, or a counter of 2⁶³ − 1, which has
  no refutation and panics the accused. Refusing that counter alone only moves the problem to the one
  below it, so packets would have to be authenticated.

## Rules that must always hold
1. A suspicion's deadline shortens only for distinct accusers, however often one repeats itself.
2. A refutation with a higher counter always cancels an older suspicion.
3. A node's worsening health never shortens its probe timeout.
4. Nobody is removed without an accuser, or before the deadline to refute has passed.
5. One overloaded machine doesn't make the healthy ones remove each other.
6. A crashed node is removed in the end by every node that keeps running.
7. The same script and seed always give the same report.

## Other rules
- A packet takes 1 to 10 ms, plus any lag, so packets can overtake each other. Loss and lag are
  decided as it's sent. Overlapping lags add up, and overlapping losses are separate chances.
- A fault is in force from its start up to, but not including, its end. One that would start when
  the run is already over is a mistake in the script.
- The report calls a node slow only while its lag is above zero, and rounds times down to the
  millisecond.
- A node's name is made of ASCII letters, digits, `-`, `_` and `.`.
- Every node starts out knowing and trusting all the others. None joins later, and none restarts.
- A node that wakes from a stall reads its waiting packets before it looks at its timers. It counts
  the stall from the alarm that it slept through.
- An answer or a refutation that arrives at the very moment of its deadline is in time.
- A probe that's answered late, or through a helper, accuses nobody but costs one point of health.
- A wait runs from when this node first heard an accusation at that counter. Only the first four
  distinct accusers are kept as evidence, and an accuser's health is shown but not weighed.
- Each time that a node has probed all its peers, it pings one that it has removed, both directly
  and through one helper. Each is told the first accusation, so the helper may suspect that peer
  until it refutes.
- The summary counts a removal for each node that made it, and again if it's repeated after a restore.
