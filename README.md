# doubt

Gossip membership in which a node that notices its own slowness grows more patient, while
independent accusations shorten a suspect's wait. The command runs a script of crashes, stalls and
packet loss on a simulated network, and reports each removal with its evidence.

    stet build
    tmp/main examples/crash.txt

```
28.171s b removes c (crashed at 10.000s)
  counter 0 unrefuted since 12.171s, with 16s allowed for 2 accusers
  accused by b (health 7/8): its own probe failed at 12.171s
  accused by a (health 7/8): heard from a at 13.306s
28.278s a removes c (crashed at 10.000s)
  counter 0 unrefuted since 12.278s, with 16s allowed for 2 accusers
  accused by b (health 7/8): heard from b at 12.278s
  accused by a (health 7/8): its own probe failed at 12.602s
60.000s end, after 2 removals: 2 of crashed nodes, 0 of stalled or slow ones, 0 of running ones
  a: running, health 8/8, counter 0, has removed c
  b: running, health 8/8, counter 0, has removed c
  c: crashed at 10.000s
```

Each removal says, in parentheses, what was really so of the removed node at that moment. To watch
an overloaded machine lose health, and its accusations get refuted:

    tmp/main examples/overload.txt --trace

`--seed N` gives another run of the same script, and with no file the script is read from standard
input. The exit code is 1 for a mistake in the script, 2 for a bad command line or an unreadable
file, 3 if the report couldn't be written, 141 if its reader went away, and otherwise 0, whoever was
removed.

## Scripts

```
nodes a b c d e                        # before any line that names them
at 10s crash c                         # for good
at 20s stall d for 5s                  # does nothing, while its packets queue up
at 30s slow e by 2s for 1m             # each packet to or from it is this late
at 40s lose 30% from a,b to * for 20s  # one direction only
run 3m
```

Wherever a fault names a node, it can have a list with commas, or `*` for all. Faults can overlap,
and come in any order.

A thousand nodes take seconds to run. Memory grows with the square of their number, to 2 GB at 10,000.
Each packet is checked against every fault in force, so one `*` is far quicker than a line per link.

## The rules that each node follows

- **Probe.** Every second, once its last probe is over, a node pings one peer. If the timeout passes,
  it asks up to three helpers to try, and waits twice as long again. Then it accuses the peer.
- **Health** runs from 8 down to 0. It falls by one for each expected reply that's missed, the
  target's or a helper's, and rises by one for a prompt answer. The timeout is 300ms at 8, and
  300ms more for each point lost.
- **Suspect.** Accusations ride on every packet. The shortest wait before a removal is
  2s × ⌈log₂ nodes⌉, which is 6s for five nodes. One accuser means 8 times that, two 4 times, three
  twice, and four the shortest.
- **Stretch.** Two factors multiply that wait, and are fixed when the suspicion begins. One is for
  the node's own health: 1 at 8 or 7, 2 at 6 or 5, and 4 below that. The other is for the times that
  it restored that peer in the last ten minutes: 1 for none, 2 for one, 4 for two, and 8 for more.
  A removal shows each factor above 1, as in `stretched 2x, as a itself had health 5/8`. Time that
  a node finds it spent stalled is added afterwards.
- **Refute.** A node that hears itself accused raises its counter. That cancels the suspicion
  wherever it's heard, and brings the node back if it was removed.

These are in src/node.stet and what it imports, which use no clock or network. src/cluster.stet
drives them.

## What's proved

For one node, whatever packets it gets and whenever it runs:

- A suspicion's deadline only comes earlier when it gains an accuser, and no accuser counts twice.
  A repeated or outdated accusation changes neither the evidence nor the deadline, which then only
  moves by the time that the node finds it spent stalled.
- A higher counter leaves nothing of the older suspicion, even if that had ended in a removal, and
  an old accusation can't bring it back. A peer's counter only rises to one that a packet gave.
- A node that hears an accusation against itself, on any kind of packet, ends up with a higher
  counter than the accusation's. It answers each ping at once, with that counter.
- Each accuser that a node counts was either named in a packet, at the peer's current counter, or is
  the node itself after a failed probe. Every such accuser is counted, until there are four, the
  peer is removed or its counter rises.
- The shortest wait is 2s × ⌈log₂ nodes⌉, for two nodes or more. A deadline is 8, 4, 2 or 1 times
  that, for one to four accusers, times both factors, after the first accusation was heard, plus any
  time that was added. No wait is over 256 times the shortest.
- A new suspicion's factors come from the node's health before the packet, or after its own failed
  probe, and from its restores of that peer that are less than ten minutes old, including one by
  that packet. Each restore is noted, and nothing else is. The factors never change while the
  suspicion lasts.
- Worse health, or more recent restores, never gives a new suspicion a shorter wait.
- The rumors that gossip picks for a packet have only counters that the node knows, and accusers that
  it has counted.
- No packet removes a peer. Only the timer does, when a suspicion with at least one accuser has
  reached its deadline, and then it always does, and emits an event with the evidence. The timer is
  set for no later than the next deadline, or for now if that has passed. Once it has run, it's set
  for a later time.
- Worse health always means a longer probe timeout, between 300ms and 2.7s. A probe has the
  timeout of the node's health, its helpers get twice that, and only an answer ends it early.
- Health rises by one for a prompt answer, and falls by one for a late or indirect one. A failed
  probe costs one, and one more for each helper that it was still waiting for. Nothing else changes
  health, and a reply to an earlier probe doesn't count for the current one.

The proofs stop at `Node.new`, `Node.receive` and `Node.tick`, so they don't cover the driver that
calls those, or the report. They take a packet at its word about who sent it and who accused whom.
They cover the calls that return, and a forged counter of 2⁶³ − 1 would panic, though no script can
make one. On a real network, packets would have to be authenticated. Times stop at about
36,000 years.

The build also refuses any use of the real clock or of unseeded random numbers, and any input or
output outside src/main.stet.

## What's only tested

- That one overloaded machine doesn't make the healthy ones remove each other. The tests draw a
  cluster of 3 to 33 nodes and a mix of stalls, lag and loss on one machine. test/overload.sh tries
  one fixed mix on 65 and 300 nodes.
- That every survivor removes a crashed node, on the same drawn clusters and on 300 nodes.
- That one node of five that lags by 30s for 90s removes nobody, and that one that lags by 3s for ten
  minutes is removed once by each peer. These run on many seeds.
- That rumors spread, that a split heals, and that the accusers behind a removal really did accuse.
  These run on many seeds, and some on generated scripts of five nodes.
- That removed survivors come back though some links stay broken, if one node can reach them all.
  This runs on generated scripts of five nodes.
- Choosing whom to probe and which helpers to wait for, starting a probe every second, a helper's
  own duties, that gossip leaves no rumor out, and that a packet carries just what gossip picked.
- The exact lengths of timeouts, and that a new accuser adds no time to a deadline.
- Reading scripts, and the simulated network, whose lag and loss are compared with a plain model.
- That a seed repeats its run, that a node's events tell all that it did, and the report's words.

## Limits

No deadline can tell a dead node from a silent one. The figures for loss and lag were measured on
runs of an hour, with up to 33 nodes.

- **The longest possible wait** is 256 times the shortest: 8 for one accuser, 4 for health and 8 for
  restores. That's 512s × ⌈log₂ nodes⌉, or 1536s (25m 36s) for five nodes, plus any time spent stalled.
  So a crash is found later if that peer was lately restored, or if most of the cluster crashes at
  once. The lone survivor of five waits 192s.
- **Loss** of 30% starts to cost running nodes, about once in several hours. With four nodes or
  fewer, that can start at 20% to 25%. At 50%, five nodes make some 20 removals an hour.
- **Lag.** With five nodes or more, one that lags by a fifth to a third of the shortest wait starts
  to be removed and restored. That recurs as its restores grow old. Each peer removes it about once
  every ten minutes at half the shortest wait, twice at the whole of it, and three times at double.
  At four times the shortest wait, which is 24s for five nodes, the stretch no longer covers the lag,
  and it's removed again after each restore.
- **Deafness.** A node that hears nothing for long enough, or hears everything very late, still
  removes its peers from its own list. For one of five, that takes a steady lag of over 90s.
