# Reviews

## 2027-01-07, at beab7b5
One bug, and four gaps for the owner to decide. Every run below is at seed 1.

### Tried, and found right
- The 24 given cases, and the examples in README.md.
- Odd scripts: a BOM, CRLF, nodes named `for` and `to`, the edges of times, healths and timeouts, lags
  of 34,000 years, a report piped back in, a folder as the script, and a full disk.
- 20,000 random runs of 3 to 16 nodes, with one overloaded machine, crashes, leaves, restarts and
  timeouts from 100ms to 3s. No healthy node removed a running life of another.
- 8,000 random runs with every kind of fault. Each removal came at the time that its evidence gives,
  its accusers were distinct, and the nodes that were up ended by trusting just each other.
- 12,000 rolling restarts of 3 to 64 nodes with one overloaded machine, which found the bug.
- The figures under Limits in README.md for loss, lag and deafness, and runs of 1,000 and 10,000 nodes.

### Bug: in a rolling deploy, one overloaded machine makes healthy nodes drop each other
    { echo "nodes $(seq -s ' ' -f n%g 0 32)"
      echo 'at 0s slow n0 by 10s for 440s'
      for i in $(seq 32); do
        echo "at $((12 * i))s leave n$i"
        echo "at $((12 * i + 10))s start n$i"
      done
      echo 'run 10m'
    } | tmp/main | grep -E 'n12 (drops|welcomes) n11\b'

**Right answer:** n11 is back at 142s and nothing is wrong with it or with n12, so n12 keeps it from
then on, as it does without the `slow` line. README.md says that "a rolling deploy costs no healthy
node, on the drawn clusters with an overloaded machine". This size, pace and lag are all among the
drawn ones. Losing healthy servers to one overloaded machine is also the harm that SPEC.md sets out
to stop. No numbered rule in NOTES.md is broken, since rule 5 speaks only of removals.

**What it did:** n12 dropped n11 again, and was without it for 35s. The summary shows no sign of that.

    132.003s n12 drops n11, which said goodbye
    143.106s n12 welcomes n11 in life 2
    154.342s n12 drops n11, which said goodbye
    189.550s n12 welcomes n11 in life 2

Each of seeds 1 to 20 has from 2 to 11 such drops. A stall does it too, and it lasts longer in a
larger cluster. With 64 nodes, `at 49s stall n0 for 42s`, and node i down from i seconds for 20s, n63
is without n49 from 91.004s to 182.738s, though n49 was back at 69s. With 300 nodes and a lag of 30s,
one deploy had over 900 such drops. In this small case, c drops b at 70.632s, for about a second:

    nodes a b c
    at 0s slow a by 20s for 440s
    at 30s leave b
    at 40s start b
    at 60s leave c
    at 70s start c
    run 2m

### For the owner to decide
1. **One broken link can keep a restarted server dropped for as long as it stays broken.** This ends
   with `a: running, health 8/8, counter 1, has dropped b`, though b has been back for an hour and the
   other three reach both. A peer that crashed and was removed is welcomed back over such a link. The
   settled rule that a revisit doesn't carry a goodbye allows this, and Limits doesn't mention it.

       nodes a b c d e
       at 10s leave b
       at 15s lose 100% from b to a for 2h
       at 20s lose 100% from * to a for 5s
       at 20s start b
       run 1h

2. **The removal of a running server can be counted under crashed nodes.** This prints
   `133.402s a removes b (left at 10.000s)` and `1 of crashed nodes`. But b has run since 15s, and the
   probe that failed was sent to its second life. NOTES.md allows it, but after a deploy the summary
   can count too few wrong removals.

       nodes a b c
       at 10s leave b
       at 15s start b
       at 60s leave a
       at 65s start a
       at 65s lose 100% from * to a for 5m
       run 5m

3. **A thousand nodes can take minutes,** where README.md says seconds. With `run 10m`, one crash took
   1s, but `at 10s lose 20% from * to * for 5m` took 99s and 172s in two runs. `slow * by 300ms`
   throughout took 55s, and 50% loss throughout took 187s. I don't count it as a bug, as I haven't shown
   that the same reports could be made in seconds.
4. **Long timeouts make light loss cost running nodes,** which README.md doesn't warn of. In 20 runs of
   an hour, five nodes with `timeout 3s at health *` made 1 removal at 20% loss and 3 at 25%. With the
   usual timeouts they made none.

## 2027-01-07, at e1643c2
A second review of the same code, which looked where the first didn't. Two bugs, both in what a large
run costs, and two more gaps for the owner to decide. I found no wrong report. The bug and the gaps
above are still open. Every run below is at seed 1, unless it says otherwise.

### Tried, and found right
- 60 splits of 6 to 200 nodes, even and uneven, from 10s to 15m long. Nobody removed a node on its own
  side, and every split healed.
- 12,000 random runs of 3 to 64 nodes, with one overloaded machine while whole groups crash, leave and
  restart. No healthy node removed a running life of another.
- 16,000 random reboots by crash with one overloaded machine, looking for a stale accusation that
  removes a server which is already back. One run had that, and had it without the overload too.
- 3,000 random runs with every node lagging by 50ms to 250ms, under five choices of timeouts, most with
  an overloaded machine too. No healthy node removed another. The 25s and 9s in README.md are the
  medians of 100 seeds.
- A node that restarts long after a peer died, with 3 to 100 nodes. It always removed that peer, and
  never restored or welcomed it.
- Half of 1,000 nodes crashing, all of 300 stalling, a stall of six days, and 60,000 faults in a week.
- Ways to write a time, a lone CR, a no-break space, `nodes` after a `*`, odd command lines, the
  smallest and largest seeds, and 500 seeds, which gave 500 different reports.

### Bug: after a five-second outage, an hour in which nothing happens takes two minutes to run
    { echo "nodes $(seq -s ' ' -f n%g 1000)"
      echo 'at 10s lose 100% from * to * for 5s'
      echo 'run 1h'
    } | tmp/main

**Right answer:** the same report, in about 10s. README.md says that "a thousand nodes take seconds to
run". The outage is over at 15s, nobody is removed, and the last event in the trace is at 29.007s. From
then on, every node has full health and trusts all the others. With `run 30s`, which has all of those
events, it takes 4.6s. The whole hour without the `lose` line takes 4.5s.

**What it did:** it took 106s, 109s and 128s in three runs. So the quiet time after the outage costs
over 20 times as much as quiet time without one. `at 10s crash *` and `at 20s start *` in place of the
`lose` line took 119s, though that trace ends at 27.629s. This is related to gap 3 above, but here the
faults are brief, and the time goes by after they're over.

### Bug: the same outage takes some 17 times the memory that README.md gives
    { echo "nodes $(seq -s ' ' -f n%g 3000)"
      echo 'at 10s lose 100% from * to * for 5s'
      echo 'run 1m'
    } | tmp/main

**Right answer:** about 180 MB. README.md says that "memory grows with the square of their number, to
2 GB at 10,000", and its only exception is for leaves. With no fault, or one crash, this takes 163 MB.

**What it did:** it peaked at 3.2 GB, and took over 90s. It took 0.3 GB at 1,000 nodes, and 1.2 GB at
2,000. At that rate, 10,000 nodes would need over 30 GB. I didn't run that, as it wouldn't have fit.

### For the owner to decide
5. **In a large cluster, running servers can stay removed for minutes after a split is over.** This
   split ends at 610s. A minute later, 6,761 of its 16,200 removals still stand, and the last is undone
   at 850.938s. Seeds 2 to 10 take about as long. Splits of 30 nodes healed in about 20s or less. Rule 11
   in NOTES.md sets no time, and Limits in README.md doesn't mention it.

       a=$(seq -s , -f n%g 30) b=$(seq -s , -f n%g 31 300)
       { echo "nodes $(seq -s ' ' -f n%g 300)"
         echo "at 10s lose 100% from $a to $b for 10m"
         echo "at 10s lose 100% from $b to $a for 10m"
         echo 'run 30m'
       } | tmp/main

6. **A stalled machine can make healthy nodes welcome a server that's long dead.** With `--seed 10`,
   c welcomes b in life 2 just after a wakes at 650s, though that life crashed at 61s, and c has to
   remove it again. It happens on 8 of seeds 1 to 100. The rule that a later life outranks an earlier
   one allows it, however old the news is.

       nodes a b c
       at 10s crash b
       at 50s stall a for 10m
       at 60s start b
       at 61s crash b
       run 20m
