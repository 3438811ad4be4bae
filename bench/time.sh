#!/bin/bash
# Times a build of the coach on three vocabularies of each kind: bench/time.sh [PROGRAM]
set -eu
program=${1:-tmp/main}
mkdir -p tmp/vocabularies

for kind in "short 6000" "mixed 10000" "mixed 20000"; do
  for seed in 1 2 3; do
    lesson="tmp/vocabularies/${kind/ /-}-$seed.txt"
    [ -f "$lesson" ] || python3 "$(dirname "$0")/vocabulary.py" $kind $seed > "$lesson"
    start=$(date +%s%N)
    peak=$(/usr/bin/time -f %M "$program" "$lesson" 2>&1 > /dev/null)
    echo "$kind $seed $((($(date +%s%N) - start) / 1000000)) $((peak / 1024))"
  done
done | awk '{ printf "%s %5d #%d %6d ms %5d MB\n", $1, $2, $3, $4, $5; total += $4 }
            END { printf "in all %14d ms\n", total }'
