#!/bin/sh
# Plans 300 ordinary days of twenty sites. The checksum is of the plans that come from filling the
# whole table of states, so it holds any quicker search to the same answers and ties.
set -eu

awk -v count=300 -f "$(dirname "$0")/../bench/days.awk"
for i in $(seq 300); do
  code=0
  "$PROGRAM" "day$i" || code=$?
  echo "exit $code"
done > out

[ "$(cksum < out)" = "1348490586 324625" ] || { echo "some day's plan has changed"; exit 1; }
