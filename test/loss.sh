#!/bin/sh
# Packet loss lowers every node's health at once. Refutations still have to arrive in time.
set -eu

{
  echo "nodes $(seq -s ' ' -f 'n%g' 100)"
  echo 'at 0s lose 20% from * to * for 5m'
  echo 'run 6m'
} > script

for seed in $(seq 10); do
  "$PROGRAM" script --seed "$seed" > out
  grep -q 'after 0 removals' out || { echo "seed $seed:"; head out; exit 1; }
done
