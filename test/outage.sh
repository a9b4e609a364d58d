#!/bin/sh
# The whole report of an hour in which 300 nodes have a brief outage.
set -eu

{
  echo "nodes $(seq -s ' ' -f 'n%g' 300)"
  echo 'at 10s lose 100% from * to * for 5s'
  echo 'run 1h'
} > script

never_accused='
5 8 17 19 24 31 32 46 48 50 74 84 87 89 100 108 120 122 128 130 133 136 142 157 159 169
172 175 187 189 194 196 198 212 218 236 245 248 254 267 287 288 291 300
'

{
  echo '3600.000s end, after 0 removals:' \
    '0 of crashed nodes, 0 of stalled or slow ones, 0 of running ones'
  for n in $(seq 300); do
    if echo "$never_accused" | grep -qw "$n"; then counter=0; else counter=1; fi
    echo "  n$n: running, health 8/8, counter $counter"
  done
} > expected

"$PROGRAM" script | diff expected -
