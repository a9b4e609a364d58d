# doubt

Gossip membership in which a node that notices its own slowness grows more patient, while
independent accusations shorten a suspect's wait. The command runs a script of crashes, restarts,
stalls and packet loss on a simulated network, and reports each removal with its evidence.

    stet build
    tmp/main examples/crash.txt

```
28.171s b removes c (crashed at 10.000s)
  counter 0 unrefuted since 12.171s, with 16s allowed for 2 accusers
  accused by b (health 7/8): its own probe failed at 12.171s
  accused by a (health 7/8): heard from a at 13.306s
28.278s a removes c (crashed at 10.000s)
  counter 0 unrefuted since 12.278s, with 16s allowed for 2 accusers
  accused by b (health 7/8): heard from b at 12.278s
  accused by a (health 7/8): its own probe failed at 12.602s
60.000s end, after 2 removals: 2 of crashed nodes, 0 of stalled or slow ones, 0 of running ones
  a: running, health 8/8, counter 0, has removed c
  b: running, health 8/8, counter 0, has removed c
  c: crashed at 10.000s
```

Each removal says, in parentheses, what was really so of the removed node at that moment, or how its
life had ended. That and the summary go by its latest life that had begun when the suspicion did,
including at that very moment. To watch an overloaded machine lose health, and its accusations get
refuted:

    tmp/main examples/overload.txt --trace

`--seed N` gives another run of the same script, and with no file the script is read from standard
input. The exit code is 1 for a mistake in the script, 2 for a bad command line or an unreadable
file, 3 if the report couldn't be written, 141 if its reader went away, and otherwise 0, whoever was
removed.

## Scripts

```
nodes a b c d e                        # before any line that names them
at 10s crash c                         # stops without a word
at 10s leave b                         # says goodbye, and stops
at 15s start b,c                       # after a crash or a leave
at 20s stall d for 5s                  # does nothing, while its packets queue up
at 30s slow e by 2s for 1m             # each packet to or from it is this late
at 40s lose 30% from a,b to * for 20s  # one direction only
timeout 600ms at health 8              # the probe timeout, as described below
run 3m
```

Wherever a fault names a node, it can have a list with commas, or `*` for all. Faults can overlap,
and come in any order. At any one moment, crashes act first, then leaves, then starts.

## What a run costs

Memory grows with the square of the number of nodes, and a fault that touches every node takes far
more of it than one crash does. These were measured by `slow/costs.sh tmp/main`, and a run uses one
core:

| Nodes  | Fault                                        | Length | Time | Memory |
|--------|----------------------------------------------|--------|------|--------|
| 1,000  | none                                         | 1h     | 4s   | 7 MB   |
| 10,000 | one crash                                    | 1m     | 2s   | 790 MB |
| 1,000  | `lose 100% from * to * for 5s`               | 1h     | 9s   | 140 MB |
| 3,000  | `lose 100% from * to * for 5s`               | 1m     | 35s  | 1.4 GB |
| 1,000  | `crash *`, and `start *` 10s later           | 1h     | 6s   | 100 MB |
| 3,000  | `crash *`, and `start *` 10s later           | 1m     | 11s  | 980 MB |
| 3,000  | `leave *`                                    | 1m     | 9s   | 1.4 GB |
| 1,000  | `lose 20% from * to * for 5m`                | 10m    | 40s  | 100 MB |
| 1,000  | `slow * by 300ms for 10m`                    | 10m    | 10s  | 300 MB |
| 1,000  | one leaves each second, and starts 10s later | 20m    | 5s   | 100 MB |

Just after an outage, nearly every node holds evidence against nearly every other, and each packet
carries all that its sender holds. At that rate, 10,000 nodes would need some 16 GB, which wasn't run.
Quiet time after such a fault costs up to twice what it does with none.

Each packet is checked against every fault in force, so one `*` is far quicker than a line per link.

## Setting the probe timeout

Nodes take a round trip that's over the timeout for their own poor health. So with five nodes and
`slow * by 100ms`, the last of them takes some 25s to remove a crashed peer. The first of these
lines brings that down to about 9s:

```
timeout 600ms at health 8
timeout 2s at health 3,4
```

Each sets the timeout that every node uses at those healths, for the whole run and in every life. The
time runs from 100ms to 3s. A health is a whole number from 0 to 8, and a line takes one, a list with
commas, or `*` for all nine. These lines can come anywhere, even before `nodes`, and if several name
one health, the last wins. A health that none names keeps its usual timeout:

| Health  | 8     | 7     | 6     | 5    | 4    | 3    | 2    | 1    | 0    |
|---------|-------|-------|-------|------|------|------|------|------|------|
| Timeout | 300ms | 600ms | 900ms | 1.2s | 1.5s | 1.8s | 2.1s | 2.4s | 2.7s |

**Worse health can never have a shorter timeout,** so a script that ends up with one is a mistake.
`timeout 1s at health 8` alone is refused, as it leaves 600ms at health 7. Write
`timeout 1s at health 6,7,8`, or `timeout 1s at health *` for one fixed timeout.

## A rolling deploy

This is examples/deploy.txt:

```
# Each server in turn says goodbye, and is back 20 seconds later.
nodes a b c
at 10s leave a
at 30s start a
at 40s leave b
at 60s start b
at 70s leave c
at 90s start c
run 2m
```

    tmp/main examples/deploy.txt

```
10.006s c drops a, which said goodbye
10.008s b drops a, which said goodbye
30.276s b welcomes a in life 2
30.285s c welcomes a in life 2
40.003s a drops b, which said goodbye
40.007s c drops b, which said goodbye
60.275s c welcomes b in life 2
60.715s a welcomes b in life 2
70.010s a drops c, which said goodbye
70.010s b drops c, which said goodbye
90.274s b welcomes c in life 2
90.289s a welcomes c in life 2
120.000s end, after 0 removals: 0 of crashed nodes, 0 of stalled or slow ones, 0 of running ones
  a: running, life 2, health 8/8, counter 0
  b: running, life 2, health 8/8, counter 0
  c: running, life 2, health 8/8, counter 0
```

## The rules that each node follows

- **Probe.** Every second, once its last probe is over, a node pings one peer. If the timeout passes,
  it asks up to three helpers to try for that same time, and waits twice as long for them. Then it
  accuses the peer.
- **Health** runs from 8 down to 0. It falls by one for each expected reply that's missed, the
  target's or a helper's, and rises by one for a prompt answer. The timeout is 300ms at 8, and
  300ms more for each point lost, unless the script sets another.
- **Suspect.** Accusations ride on every packet. The shortest wait before a removal is
  2s × ⌈log₂ nodes⌉, which is 6s for five nodes. One accuser means 8 times that, two 4 times, three
  twice, and four the shortest.
- **Stretch.** Two factors multiply that wait, and are fixed when the suspicion begins. One is for
  the node's own health: 1 at 8 or 7, 2 at 6 or 5, and 4 below that. The other is for the times that
  it restored that peer in the last ten minutes: 1 for none, 2 for one, 4 for two, and 8 for more.
  A removal shows each factor above 1, as in `stretched 2x, as a itself had health 5/8`. Time that
  a node finds it spent stalled is added afterwards.
- **Refute.** A node that hears itself accused raises its counter. That cancels the suspicion
  wherever it's heard, and brings the node back if it was removed.
- **Leave.** A leaving node sends every other node a goodbye. Whoever hears it, directly or by
  gossip, drops that peer in place of any suspicion or removal. That's at once, unless it's held.
- **Hold.** A restarted node can't tell an old goodbye from a new one. So if it would drop a peer for
  a goodbye that it hears from anyone but the leaver, it first pings that peer, directly and through
  one helper. For twice its probe timeout, going by its health before that packet, it neither acts on
  the goodbye nor retells it, and hearing it second-hand again changes nothing. Then it takes the
  goodbye, unless it has heard of a later life.
- **Start.** A node starts in its next life, and remembers nothing else. A later life outranks every
  counter, accusation and goodbye of an earlier one, so whoever hears of it welcomes the node back.
  A welcome isn't a restore, and stretches no wait. A helper that passes on a restarted node's answer
  also tells the asker that node's life and counter, so one broken link can't keep it out.

These are in src/node.stet and what it imports, which use no clock or network. src/cluster.stet
drives them.

## What's proved

These hold for one life of one node, whatever packets it gets and whenever it runs.

**Accusations**

- A suspicion's deadline only comes earlier when it gains an accuser, and no accuser counts twice.
- A repeated or outdated accusation changes neither the evidence nor the deadline.
- No accuser is made up. Each was named in a packet, at the peer's current life and counter, or is
  the node itself after a failed probe.
- Every such accuser is counted, up to four, unless the peer is already removed or dropped.
- Gossip picks only lives, counters and goodbyes that the node knows, and accusers that it has counted.

**Refutations, goodbyes and restarts**

- A node that hears its present life accused, on any kind of packet, ends up with a higher counter
  than the accusation's. No other packet raises its counter. It answers each ping at once, with that
  counter.
- A higher counter, a later life or a goodbye that isn't being held cancels an older suspicion or
  removal, and an old accusation can't bring it back. A peer's life and counter only rise, and only to
  what a packet gave.
- Once a node has heard of a peer's life, nothing about an earlier one makes it suspect, remove or
  drop that peer.
- A node drops a peer as soon as it hears its goodbye from the leaver, or from anyone in its own first
  life, unless it knows of a later life. No packet makes a restarted node drop anyone but its sender.
- A restarted node holds any other goodbye that would drop a peer, for twice the timeout of its health
  before that packet. No packet ends a hold or moves its end. The timer is set in time for that end,
  and drops the peer then, unless the node knows of a later life.
- Nobody is dropped at any other time, and only a later life undoes a drop. No packet or timer makes a
  node say goodbye.

**Waits and removals**

- The shortest wait is 2s × ⌈log₂ nodes⌉, for two nodes or more. A suspect's wait is 8, 4, 2 or 1
  times that, for one to four accusers, times the factors for health and restores. So it's never over
  256 times the shortest.
- A deadline is never sooner than the whole wait after the first accusation was heard. That it's later
  by just the time that the node spent stalled is only tested.
- Both factors are fixed when a suspicion begins. One goes by the node's health before it read the
  accusation, or after its own failed probe. The other goes by its restores of that peer in the last
  ten minutes, including one by the accusing packet.
- Worse health, or more recent restores, never gives a new suspicion a shorter wait.
- Every restore counts toward that factor, and no welcome or drop does. This leaves out a packet that
  both restores a peer and ends that life, which gossip never picks.
- No packet removes a peer. The node's timer does, just when a suspicion with at least one accuser has
  reached its deadline, and it announces the removal with the evidence.
- The timer is set for no later than the next deadline, or for now if that has passed. Once it has
  run, it's set for a later time.

**Timeouts and health**

- A node's probe timeouts never change, and are all from 100ms to 3s. Worse health never means a
  shorter one, and with the usual timeouts it always means a longer one.
- Each health has the timeout that was chosen for it, or else the usual one. A choice is refused
  just when worse health would shorten the timeout. Reading it from a script, and handing it to each
  life of each node, are only tested.
- A node gives a probe's target the timeout for its own health, and then gives the helpers twice that.
  Only an answer ends a probe early.
- Health rises by one for a prompt answer, and falls by one for a late or indirect one. A failed
  probe costs one, and one more for each helper that stayed silent. Nothing else changes health.
- A reply to an earlier probe, of this life or another, doesn't count for the current one.

**Where the proofs stop**

- Nothing is proved across a node's own restart, which forgets its peers' lives and counters. That a
  hold lets it learn them again in time is only tested.
- The proofs cover `Node.new`, `Node.receive`, `Node.tick` and `Node.leave`, and not the simulated
  network that calls those, or the report.
- They take a packet at its word about who sent it, who accused whom and who said goodbye. On a real
  network, packets would have to be authenticated.
- They don't rule out a panic. A forged counter of 2⁶³ − 1 would cause one, and a forged id in the
  billions would take gigabytes, though no script can make either. Times stop at about 36,000 years.

The build also refuses any use of the real clock or of unseeded random numbers, and any input or
output outside src/main.stet.

## What's only tested

- That one overloaded machine doesn't make the healthy ones remove each other. The tests draw a
  cluster of 3 to 33 nodes and a mix of stalls, lag and loss on one machine. test/overload.sh tries
  one fixed mix on 65 and 300 nodes.
- That every survivor removes a crashed node, on the same drawn clusters and on 300 nodes.
- That one node of five that lags by 30s for 90s removes nobody, and that one that lags by 3s for ten
  minutes is removed once by each peer. These run on many seeds.
- That rumors spread, that a split heals, and that the accusers behind a removal really did accuse.
  These run on many seeds, and some on generated scripts of five nodes.
- That removed survivors and restarted nodes come back though some links stay broken, if one node can
  reach them all. This runs on generated scripts of five nodes.
- That after any crashes, leaves and starts, the nodes that are up come to trust each other, and to
  remove or drop the rest, and that each dropped life really did leave. These run on generated
  scripts of five nodes, whose lives are compared with a plain model.
- That a rolling deploy costs no healthy node, on the drawn clusters with an overloaded machine.
  test/deploy.sh restarts 300 nodes at 5% loss.
- That one overloaded machine never makes a healthy node drop a healthy server that was already back
  when the goodbye arrived. This runs on drawn deploys, overloads and timeouts.
- Whom a goodbye is sent to, how it and a later life are retold, and what a restart forgets.
- That a hold begins with a revisit, and that a goodbye which would drop nobody isn't held.
- What a node keeps for each peer, and in test/quiet.sh what quiet time costs after a fault.
- Choosing whom to probe and which helpers to wait for, starting a probe every second, a helper's
  own duties, that gossip leaves no rumor out, and that a packet carries just what gossip picked
  and what a helper adds about its target.
- That a helper waits the asker's timeout, also in a revisit.
- That a node's own stall is added to its deadlines, and that a new suspicion or accuser adds nothing.
- That an overloaded machine costs no healthy node under drawn timeouts too, and that five nodes
  still settle after restarts. The other runs above use the usual timeouts.
- Reading scripts, and the simulated network. Timeout lines, lag, loss and the life that a removal is
  judged by are compared with plain models.
- That a seed repeats its run, that a node's events tell all that it did, and the report's words.

## Limits

No deadline can tell a dead node from a silent one. The figures for loss and lag were measured on
runs of an hour, with up to 33 nodes and the usual timeouts.

- **The longest possible wait** is 256 times the shortest: 8 for one accuser, 4 for health and 8 for
  restores. That's 512s × ⌈log₂ nodes⌉, or 1536s (25m 36s) for five nodes, plus any time spent
  stalled. So a crash is found later if that peer was lately restored, or if most of the cluster
  crashes at once. The lone survivor of five waits 192s.
- **Loss** of 30% starts to cost running nodes, about once in several hours. With four nodes or
  fewer, that can start at 20% to 25%. At 50%, five nodes make some 20 removals an hour.
- **Long timeouts make loss cost more.** With `timeout 3s at health *`, five nodes start to lose running
  peers at 20% to 25% loss.
- **Lag.** With five nodes or more, one that lags by a fifth to a third of the shortest wait starts
  to be removed and restored. That recurs as its restores grow old. Each peer removes it about once
  every ten minutes at half the shortest wait, twice at the whole of it, and three times at double.
  At four times the shortest wait, which is 24s for five nodes, the stretch no longer covers the lag,
  and it's removed again after each restore.
- **A long split heals slowly in a large cluster.** After a ten-minute split of 300 nodes, removals can
  stand for about four minutes more.
- **Old news of a restart.** A machine that wakes from a stall can make others welcome a life that has
  long ended, and remove it again.
- **Restarts forget.** A restarted node has to find out again who is down, which can take a lap of
  its probes.
- **An old goodbye** is only held for twice the probe timeout, which is usually 600ms. If no answer
  gets through in that time, the peer is dropped, though it may be back. That includes one that starts
  during the hold, too late for the pings.
- **Deafness.** A node that hears nothing for long enough, or hears everything very late, still
  removes its peers from its own list. For one of five, that takes a steady lag of over 90s.
