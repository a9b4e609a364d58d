# doubt

Gossip membership in which a node that notices its own slowness grows more patient, while
independent accusations shorten a suspect's wait. The command runs a script of crashes, stalls and
packet loss on a simulated network, and reports each removal with its evidence.

    stet build
    tmp/main examples/crash.txt

```
28.171s b removes c (crashed at 10.000s)
  counter 0 unrefuted since 12.171s, with 16s allowed for 2 accusers
  accused by b (health 7/8): its own probe failed at 12.171s
  accused by a (health 7/8): heard from a at 13.306s
28.278s a removes c (crashed at 10.000s)
  counter 0 unrefuted since 12.278s, with 16s allowed for 2 accusers
  accused by b (health 7/8): heard from b at 12.278s
  accused by a (health 7/8): its own probe failed at 12.602s
60.000s end, after 2 removals: 2 of crashed nodes, 0 of stalled or slow ones, 0 of running ones
  a: running, health 8/8, counter 0, has removed c
  b: running, health 8/8, counter 0, has removed c
  c: crashed at 10.000s
```

Each removal says, in parentheses, what was really so of the removed node at that moment. To watch
an overloaded machine lose health, and its accusations get refuted:

    tmp/main examples/overload.txt --trace

`--seed N` gives another run of the same script, and with no file the script is read from standard
input. The exit code is 1 for a mistake in the script, 2 for a bad command line or an unreadable
file, 3 if the report couldn't be written, and otherwise 0, whoever was removed.

## Scripts

```
nodes a b c d e                        # before any line that names them
at 10s crash c                         # for good
at 20s stall d for 5s                  # does nothing, while its packets queue up
at 30s slow e by 2s for 1m             # each packet to or from it is this late
at 40s lose 30% from a,b to * for 20s  # one direction only
run 3m
```

Wherever a fault names a node, it can have a list with commas, or `*` for all. Faults can overlap,
and come in any order.

## The rules that each node follows

- **Probe.** Every second, once its last probe is over, a node pings one peer. If the timeout passes,
  it asks up to three helpers to try, and waits twice as long again. Then it accuses the peer.
- **Health** runs from 8 down to 0. It falls by one for each expected reply that's missed, the
  target's or a helper's, and rises by one for a prompt answer. The timeout is 300ms at 8, and
  300ms more for each point lost.
- **Suspect.** Accusations ride on every packet. The shortest wait before a removal is
  2s × ⌈log₂ nodes⌉, which is 6s for five nodes. One accuser means 8 times that, two 4 times, three
  twice, and four the shortest. Time that a node finds it spent stalled is added to the wait.
- **Refute.** A node that hears itself accused raises its counter. That cancels the suspicion
  wherever it's heard, and brings the node back if it was removed.

These are in src/node.stet and what it imports, which use no clock or network. src/cluster.stet
drives them.

## What's proved

For one node, whatever packets it gets and whenever it runs:

- A suspicion's deadline only comes earlier when it gains an accuser, and no accuser counts twice.
  A repeated accusation changes nothing.
- A higher counter cancels the older suspicion, and an old accusation can't bring it back. A node
  that hears an accusation against itself ends up with a higher counter than the accusation's.
- Worse health always means a longer probe timeout. A probe has the timeout of the node's health,
  and the timer doesn't give it up early.
- No packet removes a peer. Only the timer does, when a suspicion with at least one accuser has
  reached its deadline, and then it always does.

## What's only tested

- All that takes more than one node: that rumors spread, that one overloaded machine doesn't make
  the healthy ones remove each other, that every survivor removes a crashed node, and that a split
  heals. These run on many seeds, and some on generated scripts.
- Counting missed replies, choosing whom to contact, and when the timer is set for.
- Reading scripts, the simulated network, that a seed repeats its run, and that the report matches
  what the nodes did.

No deadline can tell a dead node from a silent one. A node that hears nothing for long enough removes
its peers from its own list, loss of 30% or more starts to cost running nodes, and a node that lags
by about half the shortest wait is removed and restored over and over.
