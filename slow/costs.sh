#!/bin/sh
# Measures the runs in README.md's table of costs, and fails if one takes too much memory. It takes
# minutes and needs GNU time, so run it by hand: stet build && slow/costs.sh tmp/main
set -eu

program=$1
folder=$(mktemp -d)
trap 'rm -r "$folder"' EXIT

# Its arguments are the most megabytes allowed, the size, the length and any faults.
measure() {
  limit=$1 size=$2 length=$3
  shift 3
  printf '%s\n' "nodes $(seq -s ' ' -f 'n%g' "$size")" "run $length" "$@" > "$folder/script"
  /usr/bin/time -f '%e %M' -o "$folder/used" "$program" "$folder/script" > /dev/null
  read -r seconds kilobytes < "$folder/used"
  faults=$(echo "$*" | head -n 1)
  echo "$size nodes, run $length, ${faults:-no fault}: ${seconds}s, $((kilobytes / 1024)) MB"
  [ "$kilobytes" -le $((limit * 1024)) ] || { echo "that's over $limit MB"; exit 1; }
}

outage='at 10s lose 100% from * to * for 5s'
measure 20 1000 1h
measure 1000 10000 1m 'at 10s crash n1'
measure 200 1000 1h "$outage"
measure 1500 3000 1m "$outage"
measure 200 1000 1h 'at 10s crash *' 'at 20s start *'
measure 1500 3000 1m 'at 10s crash *' 'at 20s start *'
measure 1500 3000 1m 'at 10s leave *'
measure 200 1000 10m 'at 10s lose 20% from * to * for 5m'
measure 400 1000 10m 'at 0s slow * by 300ms for 10m'
measure 200 1000 20m "$(seq 1000 | awk '{
  print "at " $1 "s leave n" $1
  print "at " $1 + 10 "s start n" $1
}')"
