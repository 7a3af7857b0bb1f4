#!/bin/sh
# Runs each command that README.md shows after a `$`, and compares its output with what's shown.
set -eu

root=$(dirname "$0")/..
mkdir tmp examples
cp "$PROGRAM" tmp/main
cp "$root"/examples/* examples

# A session runs from a `$` to the end of its indented block, which may have blank lines inside.
awk '/^$/ { blanks = blanks "\n"; next }
  !/^    / { in_session = 0 }
  in_session { printf "%s", blanks }
  /^    \$ / { in_session = 1 }
  in_session { print substr($0, 5) }
  { blanks = "" }' "$root/README.md" > shown
[ -s shown ]

sed -n 's/^\$ //p' shown | while read -r command; do
  echo "\$ $command"
  sh -c "$command" < /dev/null 2>&1
done > printed

diff shown printed
