#!/bin/sh
# Runs the built program, $PROGRAM, with a --curve that's the file that it's writing to.
set -eu

code=0
"$PROGRAM" --survey 10 --curve a.csv > a.csv 2> journal || code=$?
test "$code" = 2
test ! -s a.csv
grep -q -- '--curve .* the rows or the journal' journal
test "$(grep -c unlocked journal)" = 0
