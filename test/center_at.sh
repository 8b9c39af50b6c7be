#!/bin/sh
# Runs the built program, $PROGRAM, for a day with a centering asked for every two minutes, latest
# first.
set -eu

"$PROGRAM" --record 24h $(seq -f '--center-at %gm' 1440 -2 2) > /dev/null 2> journal

# Each begins within one check of its own time.
awk -F '[: ]' '
  /routine centering, from/ {
    begun++
    late = $1 * 3600 + $2 * 60 + $3 - begun * 120
    if (late < 0 || late > 9) { print "a centering is early or late: " $0; exit 1 }
  }
  END { if (begun != 720) { print begun " centerings began"; exit 1 } }' journal

# One more is in the setup.
test "$(grep -c '  centered: ' journal)" = 721
tail -n 1 journal | grep -q 'ready to carry$'
