# Notes

## Rules that must always hold
1. A suspicion's deadline shortens only for distinct accusers, however often one repeats itself, and
   never because the node got better or a restore grew old. An accuser is the same in every life.
2. A refutation with a higher counter always cancels an older suspicion of that life.
3. A node's worsening health never shortens its probe timeout, whatever the script sets. Neither
   worse health nor more recent restores ever gives a new suspicion a shorter wait.
4. A probe's helpers always get twice as long as its target did.
5. Nobody is removed without an accuser, or before the deadline to refute has passed. Nobody is
   dropped without having said goodbye in that life.
6. Once a node has heard of a peer's life, nothing about an earlier one makes it suspect, remove or
   drop that peer. Its own restart forgets what it had heard.
7. One overloaded machine doesn't make the healthy ones remove each other. With no other faults, it
   never makes one of them drop a healthy server that was already back when the goodbye arrived.
8. A node that stays down is removed or dropped in the end by every node that keeps running. Once
   the faults are over, every node that's up comes to trust all the others that are up.
9. The same script and seed always give the same report.

## Other rules
These add to what README.md says.

### Scripts
- A node's name is made of ASCII letters, digits, `-`, `_` and `.`.
- A fault that would begin when the run is already over is a mistake.
- A `timeout` line with a bad time or health is a mistake, even if a later line replaces it. But the
  order of the timeouts is judged once the whole script is read, so a later line can mend that. The
  complaint names the best two neighboring healths that clash, and the later line that set either.

### Faults and the network
- A packet takes 1 to 10 ms, plus any lag, so packets can overtake each other. Loss and lag are
  decided as it's sent. Overlapping lags add up, and overlapping losses are separate chances.
- A stall, lag or loss is in force from its beginning up to, but not including, its end. It outlasts
  a restart, and already applies to a leave or a start at the moment that it begins.
- `start` does nothing to a node that's up, and `crash` and `leave` do nothing to one that's down.
  At one moment, each kind acts in `nodes` order, and all act before packets and timers.
- A node reads its packets before it looks at its timers, also on waking from a stall. So an answer,
  a refutation or a later life that arrives at the very moment of a deadline or a hold's end is in
  time.

### Probes
- A probe that's answered late, or through a helper, accuses nobody but costs one point of health.
- A dropped peer isn't probed or asked to help. A probe that's under way runs its course and costs
  health, but accuses nobody.
- Each time that a node has probed all its peers, it revisits one that it has removed or dropped. It
  pings that peer both directly and through one helper, which waits the asker's timeout. If the peer
  was removed, each is told the first accusation, so the helper may suspect it until it refutes. If
  it was dropped, the revisit doesn't carry its goodbye.

### Suspicions
- A wait runs from when this node first heard an accusation at that counter. Only the first four
  distinct accusers are kept as evidence, and an accuser's health is shown but not weighed.
- The factor for health goes by the node's health after the cost of its own failed probe, or before
  it read the packet with the accusation.
- The factor for restores counts those that are less than ten minutes old, including one by the
  accusing packet. A cleared suspicion, a welcome or a drop neither counts as one nor wipes one out.
- A node counts its own stall from the alarm that it slept through.
- A removal isn't passed on. Each node removes a peer when its own deadline passes.

### Goodbyes and restarts
- Every node starts out knowing all the others, and trusts each to be in life 1. None joins later. A
  restarted node does the same, and repeats its random choices from 0s.
- Packets that arrived before a start are lost, and those still in flight are read. A reply to an
  earlier life's probe answers no new one, and a node doesn't refute accusations against such a
  life.
- A goodbye outranks every counter of its life. It and a later life are retold as a higher counter
  is.
- A leaving node sends its goodbyes in `nodes` order, even to peers that it has removed or dropped.
  Each carries the leaver's other rumors, and gets no reply. A stalled node leaves without any.
- A held goodbye's revisit goes out after the packet's other rumors are taken in, and before any
  reply. Each of a peer's lives has its own hold, even if an earlier one is already dropped.
- A hold isn't lengthened by a stall, or ended by news of a later life. When it's over, the goodbye
  is taken before anything else that's due, so a suspect whose deadline has also come is dropped.
- A helper tells the asker a restarted target's life and counter after its other rumors, unless one
  of those gives them already. If it has dropped that target, it adds them without the goodbye.

### The report
- Times are rounded down to the millisecond, and a node is called slow only while its lag is above
  zero.
- A removal's evidence gives the factor for health before the one for restores.
- Only the trace shows a welcome, unless the peer was removed or dropped. The goodbye of a later
  life is reported even if the peer was already dropped.
- The summary counts a removal for each node that made it, and again if it's repeated after a
  restore, but doesn't count drops. If the life that a removal's parentheses describe has ended, by
  a crash or a leave, it counts under crashed nodes, even if the node is up again.
