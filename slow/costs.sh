#!/bin/sh
# Measures the runs in README.md's table of costs, and fails if one takes too much memory. It takes
# minutes and needs GNU time, so run it by hand: stet build && slow/costs.sh tmp/main
set -eu

program=$1
folder=$(mktemp -d)
trap 'rm -r "$folder"' EXIT

# Its arguments are the most megabytes allowed, the size, the length and any faults.
measure() {
  limit=$1 size=$2 length=$3
  shift 3
  printf '%s\n' "nodes $(seq -s ' ' -f 'n%g' "$size")" "run $length" "$@" > "$folder/script"
  /usr/bin/time -f '%e %M' -o "$folder/used" "$program" "$folder/script" > /dev/null
  read -r seconds kilobytes < "$folder/used"
  echo "$size nodes, run $length, $*: ${seconds}s, $((kilobytes / 1024)) MB"
  [ "$kilobytes" -le $((limit * 1024)) ] || { echo "that's over $limit MB"; exit 1; }
}

measure 1500 3000 1m 'at 10s lose 100% from * to * for 5s'
