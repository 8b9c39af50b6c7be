#!/bin/sh
# Runs the built program, $PROGRAM, for the largest survey, and for surveys that are stopped.
set -eu

has_curve() {
  test "$(wc -l < "$1")" = 122
}

"$PROGRAM" --survey 1000 --record 24h --curve largest.csv > /dev/null 2> journal
grep -q '^5:46:11  survey: 1000 of 1000 windows' journal
has_curve largest.csv

# Reads $1 rows and stalls, and sends Ctrl-C meanwhile. The other arguments are for the survey.
stop_after() {
  rows=$1
  shift
  echo old > curve.csv
  {
    timeout --preserve-status -k 10 -s INT 2 "$PROGRAM" --curve curve.csv "$@" && code=0 || code=$?
    echo "$code" > code
  } 2> journal | { head -n "$rows" > /dev/null; until [ -e code ]; do sleep 0.1; done; }
  code=$(cat code)
  rm code
}

# Ctrl-C still gets the report, and the curve if there are ten windows.
stop_after 45000 --survey 1000
test "$code" = 130
grep -A 2 'resonance at' journal | grep -q 'locking$'
grep -q 'FAULT: the survey is incomplete$' journal
has_curve curve.csv

stop_after 45000 --survey 1000 --fault w slipping-clamp
test "$code" = 3
has_curve curve.csv

stop_after 20000 --survey 1000
test "$code" = 130
grep -q 'survey: . of 1000 windows' journal
test "$(cat curve.csv)" = old

# So does a pipe that's closed.
{ "$PROGRAM" --survey 1000 --curve closed.csv 2> journal || echo $? > code; } |
  head -n 45000 > /dev/null
test "$(cat code)" = 1
has_curve closed.csv
