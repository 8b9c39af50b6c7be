#!/bin/sh
# Runs the built program, $PROGRAM, for a whole day at a site, and with an output that fails.
. "$(dirname "$0")/helpers.sh"

# The second shake covers the time when the masses first need centering.
visit day --record 24h --shake 10m 1m 200 --shake 50m 10m 40 2> journal | awk -F, '
  NR == 1 { next }
  NF != 7 || $3 != $5 || $3 != $7 { print "the channels have different marks: " $0; exit 1 }
  int($1 * 100 + 0.5) != NR - 2 { print "a row is missing or repeated: " $0; exit 1 }
  $3 ~ /M/ && $3 !~ /X/ && before !~ /M/ && before ~ /S/ { print "a move in shaking: " $0; exit 1 }
  $3 !~ /X/ { in_service++ }
  $3 == "-" { clean++ }
  { before = $3 }
  END {
    if (in_service != 8640000 || clean < 0.98 * in_service) {
      print in_service " samples in service, and " clean " clean"
      exit 1
    }
  }'

expect_code day 0
expect_line journal '^0:5.:..  routine centering is postponed'
expect_line journal '^1:00:..  routine centering, from'
expect_count journal FAULT 0
expect_last_line journal 'ready to carry$'

# With a full disk, it stops early, locks the masses and says that the output is incomplete.
if [ -w /dev/full ]; then
  about="with a full disk"
  visit day --record 24h > /dev/full 2> journal
  expect_code day 1
  expect_line journal '^0:0.:..  .*ready to carry$'
  expect_line journal 'the output is incomplete'
fi
