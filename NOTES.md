# Notes

## Open questions
None.

## Rules that must always hold
1. A suspicion's deadline shortens only for distinct accusers, however often one repeats itself, and
   never because the node got better or a restore grew old. An accuser is the same in every life.
2. A refutation with a higher counter always cancels an older suspicion of that life.
3. A node's worsening health never shortens its probe timeout, whatever the script sets.
4. Nobody is removed without an accuser, or before the deadline to refute has passed.
5. One overloaded machine doesn't make the healthy ones remove each other.
6. A node that stays down is removed or dropped in the end by every node that keeps running.
7. The same script and seed always give the same report.
8. Worse health, or more recent restores, never gives a new suspicion a shorter wait.
9. Once a node has heard of a peer's life, nothing about an earlier one makes it suspect, remove or
   drop that peer. Its own restart forgets what it had heard.
10. Nobody is dropped without having said goodbye in that life.
11. Once the faults are over, every node that's up comes to trust all the others that are up.
12. A probe's helpers always get twice as long as its target did.
13. With no other faults, one overloaded machine never makes a healthy node drop a healthy server that
    was already back when the goodbye arrived.

## Other rules
- A packet takes 1 to 10 ms, plus any lag, so packets can overtake each other. Loss and lag are
  decided as it's sent. Overlapping lags add up, and overlapping losses are separate chances.
- A fault is in force from its start up to, but not including, its end. One that would start when
  the run is already over is a mistake in the script.
- The order of the timeouts is judged once the whole script is read, so a later line can mend it. The
  complaint names the best two neighboring healths that clash, and the later line that set either.
- A `timeout` line with a bad time or health is a mistake, even if a later line replaces it.
- The report calls a node slow only while its lag is above zero, and rounds times down to the
  millisecond.
- A node's name is made of ASCII letters, digits, `-`, `_` and `.`.
- Every node starts out knowing and trusting all the others. None joins later.
- `start` does nothing to a node that's up, and `crash` and `leave` do nothing to one that's down. At
  one moment, crashes act first, then leaves, then starts, each in `nodes` order, and all before
  packets and timers. A stall, lag or loss that begins at that moment already applies to them.
- A start adds one to the node's life, and it remembers nothing else. It repeats its random choices
  from 0s, and takes everyone to be in life 1. Stalls, lag and loss outlast a restart.
- Packets that arrived before a start are lost, and those still in flight are read. A reply to an
  earlier life's probe answers no new one.
- A later life outranks all of an earlier one, and a goodbye outranks every counter of its life. Both
  are retold as a higher counter is. A node doesn't refute accusations against its earlier lives.
- A welcome isn't a restore, and leaves earlier restores counting. Only the trace shows it, unless
  the peer was removed or dropped.
- A leaving node sends one goodbye to every other node, in `nodes` order, even to those that it has
  removed or dropped. It carries the leaver's other rumors, and gets no reply. A stalled node leaves
  without any.
- A drop replaces any suspicion or removal, and is neither a removal, a restore nor a welcome. The
  goodbye of a later life is reported even if the peer was already dropped.
- A held goodbye's revisits go out after the packet's other rumors are taken in, and before any reply.
  Each of a peer's lives has its own hold, even if an earlier one is already dropped.
- A hold isn't lengthened by a stall, or ended by news of a later life. When it's over, the goodbye is
  taken before anything else that's due, so a suspect whose deadline has also come is dropped.
- A dropped peer isn't probed or asked to help. A probe that's under way runs its course and costs
  health, but accuses nobody.
- A node that wakes from a stall reads its waiting packets before it looks at its timers. It counts
  the stall from the alarm that it slept through.
- An answer or a refutation that arrives at the very moment of its deadline is in time, also in a hold.
- A probe that's answered late, or through a helper, accuses nobody but costs one point of health.
- A wait runs from when this node first heard an accusation at that counter. Only the first four
  distinct accusers are kept as evidence, and an accuser's health is shown but not weighed.
- A wait is multiplied by two factors, which are fixed when the suspicion begins. Time spent stalled
  is added afterwards. A removal's evidence has a line for each factor above 1, health first.
- The factor for the node's own health is 1 at 8 or 7, 2 at 6 or 5, and 4 below that. That's its
  health after the cost of its own failed probe, or before it read the packet with the accusation.
- The factor for its own restores of that peer is 1, 2, 4 or 8, for none, one, two or more that are
  less than ten minutes old. A restore by the accusing packet counts, and a cleared suspicion doesn't.
- A removal isn't passed on. Each node removes a peer when its own deadline passes.
- Each time that a node has probed all its peers, it pings one that it has removed or dropped, both
  directly and through one helper. If it was removed, each is told the first accusation, so the
  helper may suspect that peer until it refutes. If it was dropped, the revisit doesn't carry its
  goodbye.
- A helper tells the asker a restarted target's life and counter after its other rumors, unless one of
  those gives them already. If it has dropped that target, it adds them without the goodbye.
- A helper waits the asker's timeout for the target, and not its own, also in a revisit.
- If the life that a removal's parentheses describe has ended, by a crash or a leave, it counts under
  crashed nodes, even if the node is up again.
- The summary counts a removal for each node that made it, and again if it's repeated after a restore.
