# Reviews

## 2027-01-07, at beab7b5
One bug, and four gaps for the owner to decide. Every run below is at seed 1.

### Tried, and found right
- The 24 given cases, and the examples in README.md.
- Odd scripts: a BOM, CRLF, nodes named `for` and `to`, the edges of times, healths and timeouts, lags
  of 34,000 years, a report piped back in, a folder as the script, and a full disk.
- 20,000 random runs of 3 to 16 nodes, with one overloaded machine, crashes, leaves, restarts and
  timeouts from 100ms to 3s. No healthy node removed a running life of another.
- 8,000 random runs with every kind of fault. Each removal came at the time that its evidence gives,
  its accusers were distinct, and the nodes that were up ended by trusting just each other.
- 12,000 rolling restarts of 3 to 64 nodes with one overloaded machine, which found the bug.
- The figures under Limits in README.md for loss, lag and deafness, and runs of 1,000 and 10,000 nodes.

### Bug: in a rolling deploy, one overloaded machine makes healthy nodes drop each other
    { echo "nodes $(seq -s ' ' -f n%g 0 32)"
      echo 'at 0s slow n0 by 10s for 440s'
      for i in $(seq 32); do
        echo "at $((12 * i))s leave n$i"
        echo "at $((12 * i + 10))s start n$i"
      done
      echo 'run 10m'
    } | tmp/main | grep -E 'n12 (drops|welcomes) n11\b'

**Right answer:** n11 is back at 142s and nothing is wrong with it or with n12, so n12 keeps it from
then on, as it does without the `slow` line. README.md says that "a rolling deploy costs no healthy
node, on the drawn clusters with an overloaded machine". This size, pace and lag are all among the
drawn ones. Losing healthy servers to one overloaded machine is also the harm that SPEC.md sets out
to stop. No numbered rule in NOTES.md is broken, since rule 5 speaks only of removals.

**What it did:** n12 dropped n11 again, and was without it for 35s. The summary shows no sign of that.

    132.003s n12 drops n11, which said goodbye
    143.106s n12 welcomes n11 in life 2
    154.342s n12 drops n11, which said goodbye
    189.550s n12 welcomes n11 in life 2

Each of seeds 1 to 20 has from 2 to 11 such drops. A stall does it too, and it lasts longer in a
larger cluster. With 64 nodes, `at 49s stall n0 for 42s`, and node i down from i seconds for 20s, n63
is without n49 from 91.004s to 182.738s, though n49 was back at 69s. With 300 nodes and a lag of 30s,
one deploy had over 900 such drops. In this small case, c drops b at 70.632s, for about a second:

    nodes a b c
    at 0s slow a by 20s for 440s
    at 30s leave b
    at 40s start b
    at 60s leave c
    at 70s start c
    run 2m

### For the owner to decide
1. **One broken link can keep a restarted server dropped for as long as it stays broken.** This ends
   with `a: running, health 8/8, counter 1, has dropped b`, though b has been back for an hour and the
   other three reach both. A peer that crashed and was removed is welcomed back over such a link. The
   settled rule that a revisit doesn't carry a goodbye allows this, and Limits doesn't mention it.

       nodes a b c d e
       at 10s leave b
       at 15s lose 100% from b to a for 2h
       at 20s lose 100% from * to a for 5s
       at 20s start b
       run 1h

2. **The removal of a running server can be counted under crashed nodes.** This prints
   `133.402s a removes b (left at 10.000s)` and `1 of crashed nodes`. But b has run since 15s, and the
   probe that failed was sent to its second life. NOTES.md allows it, but after a deploy the summary
   can count too few wrong removals.

       nodes a b c
       at 10s leave b
       at 15s start b
       at 60s leave a
       at 65s start a
       at 65s lose 100% from * to a for 5m
       run 5m

3. **A thousand nodes can take minutes,** where README.md says seconds. With `run 10m`, one crash took
   1s, but `at 10s lose 20% from * to * for 5m` took 99s and 172s in two runs. `slow * by 300ms`
   throughout took 55s, and 50% loss throughout took 187s. I don't count it as a bug, as I haven't shown
   that the same reports could be made in seconds.
4. **Long timeouts make light loss cost running nodes,** which README.md doesn't warn of. In 20 runs of
   an hour, five nodes with `timeout 3s at health *` made 1 removal at 20% loss and 3 at 25%. With the
   usual timeouts they made none.
