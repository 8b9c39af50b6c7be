#!/bin/sh
# Runs the built program, $PROGRAM, for a day with a centering asked for every two minutes, latest
# first.
. "$(dirname "$0")/helpers.sh"

visit day --record 24h $(seq -f '--center-at %gm' 1440 -2 2) > /dev/null 2> journal
expect_code day 0

# Each begins within one check of its own time.
awk -F '[: ]' '
  /routine centering, from/ {
    begun++
    late = $1 * 3600 + $2 * 60 + $3 - begun * 120
    if (late < 0 || late > 9) { print "a centering is early or late: " $0; exit 1 }
  }
  END { if (begun != 720) { print begun " centerings began"; exit 1 } }' journal

# One more is in the setup.
expect_count journal '  centered: ' 721
expect_last_line journal 'ready to carry$'
