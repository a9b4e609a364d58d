#!/bin/sh
# Once a fault has blown over, quiet time costs about what it does in a run with no fault. Runs are
# compared by their CPU time. Cache misses on the fuller rosters can double that, and more on a busy
# machine, while a scan of every peer makes it from 6 to 20 times as much.
set -eu

# Prints the milliseconds that a run takes. Its arguments are the size, the length and any faults.
cost() {
  echo "nodes $(seq -s ' ' -f 'n%g' "$1")" > script
  echo "run $2" >> script
  shift 2
  printf '%s\n' "$@" >> script
  sh -ec '"$PROGRAM" script > out; times' > used
  awk -F '[ms]' 'NR == 2 { print int(($1 * 60 + $2) * 1000) }' used
}

use_size() {
  size=$1
  plain=$(cost "$size" 55m)
}

# The faults have all had their effect by 5m.
expect_cheap_quiet() {
  busy=$(cost "$size" 5m "$@")
  whole=$(cost "$size" 1h "$@")
  [ $((whole - busy)) -le $((4 * plain)) ] || {
    echo "$size nodes' quiet time took $((whole - busy))ms and not ${plain}ms, after: $*" | cut -c -120
    exit 1
  }
}

use_size 1000
expect_cheap_quiet 'at 10s lose 100% from * to * for 5s'

# Each of these leaves every node with news of many peers, of one kind or another.
use_size 500
half=$(seq -s , -f 'n%g' 250)
expect_cheap_quiet 'at 10s crash *' 'at 20s start *'
expect_cheap_quiet 'at 10s leave *' 'at 20s start *'
expect_cheap_quiet 'at 10s slow * by 3s for 5s'
expect_cheap_quiet "at 10s crash $half"
expect_cheap_quiet "at 10s leave $half"
