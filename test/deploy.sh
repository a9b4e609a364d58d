#!/bin/sh
# A rolling deploy of a large cluster, with ten nodes down at a time. Some goodbyes are lost, and a
# node that has just started knows none of them, so they have to travel by gossip.
set -eu

{
  echo "nodes $(seq -s ' ' -f 'n%g' 300)"
  echo 'at 0s lose 5% from * to * for 310s'
  for n in $(seq 300); do
    echo "at ${n}s leave n$n"
    echo "at $((n + 10))s start n$n"
  done
  echo 'run 7m'
} > script
"$PROGRAM" script > out

grep -q 'after 0 removals' out || { grep ' removes ' out | head; exit 1; }
whole=$(grep -cE '^  n[0-9]+: running, life 2, health 8/8, counter [0-9]+$' out || true)
[ "$whole" = 300 ] || { echo "only $whole nodes are back and trust everyone"; exit 1; }
