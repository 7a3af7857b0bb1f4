#!/bin/sh
# Plans 200 days of twenty sites that have extreme values, each within seconds. The proofs say nothing
# of time or panics. The checksum is of the plans that come from filling the whole table.
set -eu

awk -v count=200 -f "$(dirname "$0")/../bench/extreme.awk"
for i in $(seq 200); do
  code=0
  timeout 10 "$PROGRAM" "day$i" || code=$?
  [ "$code" -le 1 ] || { echo "day$i ended with $code" >&2; exit 1; }
  echo "exit $code"
done > out

[ "$(cksum < out)" = "4202496047 184782" ] || { echo "some day's plan has changed"; exit 1; }
