#!/bin/sh
# One machine of many stalls, lags and loses packets, all at once. The tests in src/ stop at 33
# nodes, where every node soon hears from every other. Here a refutation has to travel by gossip.
set -eu

for size in 65 300; do
  {
    echo "nodes $(seq -s ' ' -f 'n%g' "$size")"
    echo 'at 0s lose 90% from * to n1 for 3m'
    echo 'at 30s lose 30% from n1 to * for 2m'
    echo 'at 60s slow n1 by 3s for 1m'
    for start in $(seq 10 20 170); do echo "at ${start}s stall n1 for 4s"; done
    echo 'run 6m'
  } > script

  for seed in 1 2 3; do
    "$PROGRAM" script --trace --seed "$seed" > out
    awk '
      $2 == "n1" || $4 == "n1" { next }
      $3 == "suspects" { suspicions++ }
      $3 == "removes" || ($3 == "suspects" && $0 !~ /accused by n1$/) { print; wrong = 1 }
      END { if (!suspicions) print "no accusation got out"; exit wrong || !suspicions }
    ' out || { echo "with $size nodes and seed $seed"; exit 1; }
  done
done
