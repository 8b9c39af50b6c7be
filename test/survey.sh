#!/bin/sh
# Runs the built program, $PROGRAM, for the largest survey, and for surveys that are stopped.
. "$(dirname "$0")/helpers.sh"

visit largest --survey 1000 --record 24h --curve largest.csv > /dev/null 2> journal
expect_code largest 0
expect_line journal '^5:46:11  survey: 1000 of 1000 windows'
expect_curve largest.csv

# Reads $1 rows of a survey and stalls, and sends Ctrl-C meanwhile. Any options follow.
stop_after() {
  about="Ctrl-C after $*" rows=$1
  shift
  echo old > curve.csv
  signal_visit stopped INT 2 --survey 1000 --curve curve.csv "$@" 2> journal |
    { head -n "$rows" > /dev/null; stall_until_end stopped; }
}

# Ctrl-C still gets the report, and the curve if there are ten windows.
stop_after 45000
expect_code stopped 130
expect_followed journal 'resonance at' 2 'locking$'
expect_line journal 'FAULT: the survey is incomplete$'
expect_curve curve.csv

stop_after 45000 --fault w slipping-clamp
expect_code stopped 3
expect_curve curve.csv

stop_after 20000
expect_code stopped 130
expect_line journal 'survey: . of 1000 windows'
check test "$(cat curve.csv)" = old

# So does a pipe that's closed.
about="a closed pipe"
visit closed --survey 1000 --curve closed.csv 2> journal | head -n 45000 > /dev/null
expect_code closed 1
expect_curve closed.csv
