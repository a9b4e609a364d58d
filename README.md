# doubt

The servers in a cluster check on each other, and remove any that stops answering. But to a server
that's overloaded, everyone else looks dead, and its accusations can cost the cluster its healthy
servers.

`doubt` simulates a cluster whose rules prevent that. A server, or *node*, that notices its own
slowness grows more patient, and only independent accusers can shorten a suspect's wait. You give it
a script of crashes, restarts, stalls and packet loss, and it reports each removal with the evidence
behind it.

## Running it

The script examples/crash.txt crashes one of three nodes:

```
# One of three servers dies.
nodes a b c
at 10s crash c
run 1m
```

Build the program and run the script, from the top of this project:

    stet build
    tmp/main examples/crash.txt

```
28.171s b removes c (crashed at 10.000s)
  counter 0 unrefuted since 12.171s, with 16s allowed for 2 accusers
  accused by b (health 7/8): its own probe failed at 12.171s
  accused by a (health 7/8): heard from a at 13.306s
28.278s a removes c (crashed at 10.000s)
  counter 0 unrefuted since 12.278s, with 16s allowed for 2 accusers
  accused by b (health 7/8): heard from b at 12.278s
  accused by a (health 7/8): its own probe failed at 12.602s
60.000s end, after 2 removals: 2 of crashed nodes, 0 of stalled or slow ones, 0 of running ones
  a: running, health 8/8, counter 0, has removed c
  b: running, health 8/8, counter 0, has removed c
  c: crashed at 10.000s
```

Both survivors removed c about 18 seconds after it crashed. The lines under a removal say who
accused c, and how long it had to refute them. The summary at the end counts the removals, and says
how each node was left.

The nodes can't know whether a removal was deserved, but the report can. The parentheses say what
was really so of the removed node at that moment, or how it had stopped. If it has restarted, they
and the summary go by its latest life that had begun when the suspicion did, including at that very
moment.

Add `--trace` to see each suspicion, refutation and change of health too. This shows an overloaded
machine lose health, and its accusations get refuted:

    tmp/main examples/overload.txt --trace

`--seed N` gives another run of the same script, and with no file the script is read from standard
input. The exit code is 1 for a mistake in the script, 2 for a bad command line or an unreadable
file, 3 if the report couldn't be written, 141 if its reader went away, and otherwise 0, whoever was
removed.

## The rules that each node follows

- **Probe.** Every second, once its last probe is over, a node pings one peer. If the timeout
  passes, it asks up to three helpers to try for that same time, and waits twice as long for them.
  Then it accuses the peer.
- **Health** is a node's opinion of itself, from 8 down to 0. It falls by one for each expected
  reply that's missed, the target's or a helper's, and rises by one for a prompt answer. The timeout
  is 300ms at 8, and 300ms more for each point lost, unless the script sets another.
- **Suspect.** Accusations ride on every packet. A node that makes or hears one suspects that peer,
  and removes it unless it's refuted in time. The shortest wait is 2s × ⌈log₂ nodes⌉, which is 6s
  for five nodes. One accuser means 8 times that, two 4 times, three twice, and four the shortest.
- **Refute.** A node that hears itself accused raises its counter. That cancels the suspicion
  wherever it's heard. Whoever had already removed that node restores it.
- **Stretch.** Two factors multiply the wait, and are fixed when the suspicion begins. One is for
  the node's own health: 1 at 8 or 7, 2 at 6 or 5, and 4 below that. The other is for the times that
  it restored that peer in the last ten minutes: 1 for none, 2 for one, 4 for two, and 8 for more.
  A removal shows each factor above 1, as in `stretched 2x, as a itself had health 5/8`. Time that
  a node finds it spent stalled is added afterwards.

Three more rules are for servers that are shut down on purpose, or that start again.

- **Leave.** A leaving node sends every other node a goodbye. Whoever hears it, directly or by
  gossip, drops that peer in place of any suspicion or removal. That's at once, unless it's held.
- **Start.** A node's lives are numbered from 1. It starts again in its next life, and remembers
  nothing else. A later life outranks every counter, accusation and goodbye of an earlier one, so
  whoever hears of it welcomes the node back. A welcome isn't a restore, and stretches no wait. A
  helper that passes on a restarted node's answer also tells the asker that node's life and counter,
  so one broken link can't keep it out.
- **Hold.** A restarted node can't tell an old goodbye from a new one. So if it would drop a peer
  for a goodbye that it hears from anyone but the leaver, it first pings that peer, directly and
  through one helper. For twice its probe timeout, going by its health before that packet, it
  neither acts on the goodbye nor retells it, and hearing it second-hand again changes nothing. Then
  it takes the goodbye, unless it has heard of a later life.

NOTES.md has the finer points.

## Writing a script

A script names its nodes, says what goes wrong and when, and says how long to run. These are all the
kinds of line:

```
nodes a b c d e                        # before any line that names them
at 10s crash c                         # stops without a word
at 10s leave b                         # says goodbye, and stops
at 15s start b,c                       # after a crash or a leave
at 20s stall d for 5s                  # does nothing, while its packets queue up
at 30s slow e by 2s for 1m             # each packet to or from it is this late
at 40s lose 30% from a,b to * for 20s  # one direction only
timeout 600ms at health 8              # the probe timeout, as described below
run 3m
```

Wherever a fault names a node, it can have a list with commas, or `*` for all. Faults can overlap,
and come in any order. At any one moment, crashes act first, then leaves, then starts.

### Setting the probe timeout

Nodes take a round trip that's over the timeout for their own poor health. So with five nodes and
`slow * by 100ms`, the last of them takes some 25s to remove a crashed peer. The first of these
lines brings that down to about 9s:

```
timeout 600ms at health 8
timeout 2s at health 3,4
```

Each sets the timeout that every node uses at those healths, for the whole run and in every life.
The time runs from 100ms to 3s. A health is a whole number from 0 to 8, and a line takes one, a list
with commas, or `*` for all nine. These lines can come anywhere, even before `nodes`, and if several
name one health, the last wins. A health that none names keeps its usual timeout:

| Health  | 8     | 7     | 6     | 5    | 4    | 3    | 2    | 1    | 0    |
|---------|-------|-------|-------|------|------|------|------|------|------|
| Timeout | 300ms | 600ms | 900ms | 1.2s | 1.5s | 1.8s | 2.1s | 2.4s | 2.7s |

**Worse health can never have a shorter timeout,** so a script that ends up with one is a mistake.
`timeout 1s at health 8` alone is refused, as it leaves 600ms at health 7. Write
`timeout 1s at health 6,7,8`, or `timeout 1s at health *` for one fixed timeout.

### A rolling deploy

A server that leaves says goodbye, so the others drop it at once and nobody is removed. This is
examples/deploy.txt:

```
# Each server in turn says goodbye, and is back 20 seconds later.
nodes a b c
at 10s leave a
at 30s start a
at 40s leave b
at 60s start b
at 70s leave c
at 90s start c
run 2m
```

    tmp/main examples/deploy.txt

```
10.006s c drops a, which said goodbye
10.008s b drops a, which said goodbye
30.276s b welcomes a in life 2
30.285s c welcomes a in life 2
40.003s a drops b, which said goodbye
40.007s c drops b, which said goodbye
60.275s c welcomes b in life 2
60.715s a welcomes b in life 2
70.010s a drops c, which said goodbye
70.010s b drops c, which said goodbye
90.274s b welcomes c in life 2
90.289s a welcomes c in life 2
120.000s end, after 0 removals: 0 of crashed nodes, 0 of stalled or slow ones, 0 of running ones
  a: running, life 2, health 8/8, counter 0
  b: running, life 2, health 8/8, counter 0
  c: running, life 2, health 8/8, counter 0
```

## What's proved and what's tested

**One node's rules are proved,** for one life of that node, whatever packets it gets and whenever it
runs.

- A peer is removed just when a suspicion of it reaches its deadline, and the removal is announced
  with its evidence. No accuser is made up, counted twice or, up to four, ignored.
- The wait is as long as Suspect and Stretch say, and a deadline never comes before it's over. Only
  a new accuser brings a deadline forward. Worse health or more restores never shortens a new wait.
- A node refutes every accusation against its present life. A higher counter or a later life cancels
  an older suspicion or removal, and old news can't bring it back.
- Health changes only as its rule says, and worse health never shortens the probe timeout. Helpers
  get twice as long as the target did.
- A peer is dropped only for its own goodbye. That's at once, or at the end of a hold that lasts as
  long as Hold says, and only a later life undoes it.

The proofs take a packet at its word, so on a real network packets would have to be authenticated.
They don't cover what no script can cause: a panic or a huge allocation from a forged counter or id,
and whether a restore is counted if the same packet also ends that life. `stet prove --list-claims`
prints every claim in full.

**Whatever takes several nodes is only tested,** mostly on generated scripts of 3 to 33 nodes, and
on a few fixed ones of up to 300.

- One overloaded machine doesn't make the healthy ones remove each other, even in a rolling deploy,
  or drop a server that was already back when its goodbye arrived.
- Every survivor removes a crashed node. After a split or any restarts, the nodes that are up come
  to trust each other, even over some broken links.

Some of a node's own work is only tested too: whom it probes or says goodbye to, a helper's duties,
which rumors a packet carries, the pings that begin a hold, how much time a stall adds, and what a
restart forgets. The same goes for reading scripts, the simulated network, the report's words, and
that a seed repeats its run.

## Limits

No deadline can tell a dead node from a silent one. The figures for loss and lag were measured on
runs of an hour, with up to 33 nodes and the usual timeouts.

- **The longest possible wait** is 256 times the shortest: 8 for one accuser, 4 for health and 8 for
  restores. That's 512s × ⌈log₂ nodes⌉, or 1536s (25m 36s) for five nodes, plus any time spent
  stalled. So a crash is found later if that peer was lately restored, or if most of the cluster
  crashes at once. The lone survivor of five waits 192s.
- **Loss** of 30% starts to cost running nodes, about once in several hours. With four nodes or
  fewer, that can start at 20% to 25%. At 50%, five nodes make some 20 removals an hour.
- **Long timeouts make loss cost more.** With `timeout 3s at health *`, five nodes start to lose
  running peers at 20% to 25% loss.
- **Lag.** With five nodes or more, one that lags by a fifth to a third of the shortest wait starts
  to be removed and restored. That recurs as its restores grow old. Each peer removes it about once
  every ten minutes at half the shortest wait, twice at the whole of it, and three times at double.
  At four times the shortest wait, which is 24s for five nodes, the stretch no longer covers the
  lag, and it's removed again after each restore.
- **A long split heals slowly in a large cluster.** After a ten-minute split of 300 nodes, removals
  can stand for about four minutes more.
- **Old news of a restart.** A machine that wakes from a stall can make others welcome a life that
  has long ended, and remove it again.
- **Restarts forget.** A restarted node has to find out again who is down, which can take a lap of
  its probes.
- **An old goodbye** is only held for twice the probe timeout, which is usually 600ms. If no answer
  gets through in that time, the peer is dropped, though it may be back. That includes one that
  starts during the hold, too late for the pings.
- **Deafness.** A node that hears nothing for long enough, or hears everything very late, still
  removes its peers from its own list. For one of five, that takes a steady lag of over 90s.
- **Times** stop at about 36,000 years.

## What a run costs

Memory grows with the square of the number of nodes, and a fault that touches every node takes far
more of it than one crash does. These were measured by `slow/costs.sh tmp/main`, and a run uses one
core:

| Nodes  | Fault                                        | Length | Time | Memory |
|--------|----------------------------------------------|--------|------|--------|
| 1,000  | none                                         | 1h     | 4s   | 7 MB   |
| 10,000 | one crash                                    | 1m     | 2s   | 790 MB |
| 1,000  | `lose 100% from * to * for 5s`               | 1h     | 9s   | 140 MB |
| 3,000  | `lose 100% from * to * for 5s`               | 1m     | 35s  | 1.4 GB |
| 1,000  | `crash *`, and `start *` 10s later           | 1h     | 6s   | 100 MB |
| 3,000  | `crash *`, and `start *` 10s later           | 1m     | 11s  | 980 MB |
| 3,000  | `leave *`                                    | 1m     | 9s   | 1.4 GB |
| 1,000  | `lose 20% from * to * for 5m`                | 10m    | 40s  | 100 MB |
| 1,000  | `slow * by 300ms for 10m`                    | 10m    | 10s  | 300 MB |
| 1,000  | one leaves each second, and starts 10s later | 20m    | 5s   | 100 MB |

Just after an outage, nearly every node holds evidence against nearly every other, and each packet
carries all that its sender holds. At that rate, 10,000 nodes would need some 16 GB, which wasn't
run. Quiet time after such a fault costs up to twice what it does with none.

Each packet is checked against every fault in force, so one `*` is far quicker than a line per link.

## Where things are

- src/node.stet and what it imports have one node's rules, and use no clock or network.
  src/cluster.stet drives them through a script's faults, and src/report.stet puts the run into
  words.
- A module's tests are beside it. src/runs checks the rules on whole runs, with the generated inputs
  in src/drawn, and src/transcripts has exact reports for each rule. The scripts in test/ try large
  clusters.
- `stet prove --thorough` and `stet test --thorough --scripts` check all of it. The build also
  refuses any use of the real clock or of unseeded random numbers, and any input or output outside
  src/main.stet.
