#!/bin/sh
# Every survivor of a large, lossy cluster removes just the crashed nodes. The same script then checks
# that standard input gives the same report, and the exit code for one that can't be written.
set -eu

expect_count() {
  found=$(grep -cE -- "$2" out || true)
  [ "$found" = "$1" ] || { echo "expected $1 lines like '$2', but found $found"; exit 1; }
}

{
  echo "nodes $(seq -s ' ' -f 'n%g' 300)"
  echo 'at 0s lose 5% from * to * for 2m'
  echo 'at 5s slow n3 by 1s for 1m'
  echo 'at 10s crash n1,n2'
  echo 'run 2m'
} > script
"$PROGRAM" script > out

# Each survivor removes both crashed nodes, and no other.
expect_count 596 ' removes '
expect_count 298 'has removed n1 n2$'

"$PROGRAM" < script | cmp - out

# A report that can't be written isn't a success.
code=0
"$PROGRAM" script > /dev/full 2> err || code=$?
[ "$code" = 3 ] || { echo "expected exit code 3, but got $code: $(cat err)"; exit 1; }
