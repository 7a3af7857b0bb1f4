#!/bin/sh
# Runs the built program on days of twenty sites, whose best itineraries are known another way.
set -eu

# Writes a day's travel times. The argument is an awk expression in `from` and `to`, where the
# office is 0 and the sites are 1 to 20.
travel() {
  awk 'function name(i) { return i == 0 ? "office" : "s" i }
    BEGIN {
      printf "to"
      for (to = 0; to <= 20; to++) printf " %s", name(to)
      for (from = 0; from <= 20; from++) {
        printf "\nfrom %s", name(from)
        for (to = 0; to <= 20; to++) printf " %d", (from == to ? 0 : '"$1"')
      }
      print ""
    }'
}

# Plans the day in the file `day`, within seconds, and checks the exit code. Options follow that.
plan() {
  expected=$1
  shift
  code=0
  timeout 10 "$PROGRAM" day "$@" > out || code=$?
  [ "$code" = "$expected" ] || { echo "expected exit code $expected, but got $code"; exit 1; }
}

expect_text() {
  grep -qF -- "$1" out || { echo "expected '$1', but got:"; cat out; exit 1; }
}

# Every order fits. Only one tour has nothing but one-minute trips.
{
  echo "day 00:00-24:00"
  for i in $(seq 20); do echo "site s$i priority 1 takes 30"; done
  travel '(to == (from + 8) % 21 ? 1 : 2 + (from * to) % 20)'
} > day
plan 0
expect_text "Visits 20 of 20 sites"
expect_text "Back at the office at 10:21."
awk '$4 ~ /^s[0-9]+$/ { print $4 }' out > order
for i in $(seq 20); do echo "s$((i * 8 % 21))"; done | diff - order

# Every order ties, so no state can be skipped and the full search has to take over.
{
  echo "day 00:00-24:00"
  for i in $(seq 20); do echo "site s$i priority 1 takes 30"; done
  travel 10
} > day
plan 0
expect_text "Back at the office at 13:30."
awk '$4 ~ /^s[0-9]+$/ { print $4 }' out > order
for i in $(seq 20); do echo "s$((21 - i))"; done | diff - order

# When every trip takes 10 minutes, choosing the sites is a knapsack problem.
{
  echo "day 08:00-18:00"
  for i in $(seq 20); do echo "site s$i priority $((10 + i * 37 % 53)) takes $((15 + i * 29 % 47))"; done
  travel 10
} > day
most=$(awk '$1 == "site" {
    for (room = 590; room >= $6 + 10; room--) {
      with_site = best[room - $6 - 10] + $4
      if (with_site > best[room]) best[room] = with_site
    }
  }
  END { print best[590] }' day)
plan 0
expect_text "for a priority of $most out of"

# Twenty mandatory visits miss fitting by one minute.
{
  echo "day 08:00-18:09"
  for i in $(seq 20); do echo "site s$i priority $i takes 20 mandatory"; done
  travel 10
} > day
plan 1
expect_text "The mandatory visits cannot all fit"
expect_text "holds 19 of 20"
[ "$(tail -n 1 out)" = "  s1" ]

# Each break can go anywhere, so every state of all four tables is reached. She's back soonest if she
# leaves them until then.
{
  echo "day 00:00-24:00"
  for i in 1 2 3; do echo "break b$i takes 20 window 00:00-24:00"; done
  for i in $(seq 20); do echo "site s$i priority 1 takes 30"; done
  travel 10
} > day
plan 0
expect_text "Back at the office at 13:30."
expect_text "Take b3 at the office, 14:10-14:30."
awk '$4 ~ /^s[0-9]+$/ { print $4 }' out > order
for i in $(seq 20); do echo "s$((21 - i))"; done | diff - order

# The same day with its first and last sites skipped, and then with all of them.
plan 0 --skip s1 --skip s20
expect_text "Visits 18 of 20 sites"
expect_text "s20  priority 1  skipped"
awk '$4 ~ /^s[0-9]+$/ { print $4 }' out > order
for i in $(seq 2 19); do echo "s$((21 - i))"; done | diff - order
plan 0 $(for i in $(seq 20); do echo "--skip s$i"; done)
expect_text "Stay at the office."
[ "$(grep -c 'skipped$' out)" = 20 ]

# Twenty mandatory visits and three breaks fit to the minute, and then miss by one.
day_with_breaks() {
  echo "day 08:00-$1"
  echo "break coffee takes 15 window 10:00-10:00"
  echo "break lunch takes 30 window 12:10-12:15"
  echo "break tea takes 15 window 14:50-15:00"
  for i in $(seq 20); do echo "site s$i priority $i takes 20 mandatory"; done
  travel 10
}
day_with_breaks 19:10 > day
plan 0
expect_text "12:15  12:45   lunch"
expect_text "Back at the office at 19:10."
day_with_breaks 19:09 > day
plan 1
expect_text "holds 19 of 20"
expect_text "They would all fit without the breaks."

# A lost itinerary isn't reported as a success.
if [ -c /dev/full ]; then
  code=0
  echo "day 08:00-16:00" | "$PROGRAM" > /dev/full 2> out || code=$?
  [ "$code" = 3 ]
  expect_text "the output was lost"

  # Nor is lost help.
  code=0
  "$PROGRAM" --help > /dev/full 2> out || code=$?
  [ "$code" = 3 ] || { echo "expected exit code 3 for lost help, but got $code"; exit 1; }
  expect_text "the output was lost"
fi
