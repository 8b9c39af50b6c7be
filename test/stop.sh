#!/bin/sh
# Stops the built program, $PROGRAM, partway through a visit, with real pipes and signals.
set -eu

# `head` closes the pipe during the setup.
{ "$PROGRAM" --record 1000h 2> journal || echo $? > code; } | head -n 2 > /dev/null
grep -q 'ready to carry$' journal
test "$(cat code)" = 1

# A pipe that's closed on the journal as well can't report the locking, but a loose mass still does.
{ "$PROGRAM" --record 1000h --fault v slipping-clamp 2>&1 || echo $? > code; } | head > /dev/null
test "$(cat code)" = 3

# Sends the signal $1 during the recording, whose writes never have to wait.
stop() {
  signal=$1
  shift
  code=0
  timeout --preserve-status -s "$signal" 1 "$PROGRAM" --record 1000h "$@" > /dev/null 2> journal ||
    code=$?
}

# Each signal that asks a command to stop ends it by that signal, unless a mass is loose.
ulimit -c 0
for pair in HUP:129 INT:130 QUIT:131 TERM:143 XCPU:152; do
  stop "${pair%:*}"
  grep -q 'ready to carry$' journal
  grep -q 'the output is incomplete$' journal
  test "$code" = "${pair#*:}"

  stop "${pair%:*}" --fault v slipping-clamp
  grep -q 'DO NOT CARRY: V' journal
  test "$(grep -c ready journal)" = 0
  test "$code" = 3
done

# The signal comes while the pipe is full, as it is under a pager.
{ timeout --preserve-status -s TERM 1 "$PROGRAM" 2> journal || echo $? > code; } | sleep 8
grep -q 'ready to carry$' journal
test "$(cat code)" = 143

# A limit on CPU time stops it too.
code=0
(ulimit -S -t 1; exec "$PROGRAM" --record 400h > /dev/null 2> journal) || code=$?
grep -q 'ready to carry$' journal
test "$code" = 152

# Starts a visit, and sends it the signals $1 ten times as its rows are read, and then any in $2.
disturb() {
  "$PROGRAM" --survey 30 --curve curve > pipe 2> journal &
  {
    for _ in $(seq 10); do
      dd bs=50000 count=1 2> /dev/null
      for signal in $1; do kill -s "$signal" $!; done
    done
    for signal in $2; do kill -s "$signal" $!; done
    cat
  } < pipe > rows
  code=0
  wait $! || code=$?
}

# A signal that's ignored changes nothing at all.
mkfifo pipe
"$PROGRAM" --survey 30 --curve plain-curve > plain-rows 2> plain-journal
for ignored in USR1 USR2 ALRM; do
  disturb $ignored ""
  test "$code" = 0
  for file in rows journal curve; do cmp plain-$file $file; done
  rm curve
done

# Nor do they hide a request to stop, or get in the way of the locking.
disturb "USR1 USR2 ALRM" "STOP TERM USR1 USR2 ALRM CONT"
grep -q 'ready to carry$' journal
test "$code" = 143

# However many come, up to the last moment, they don't hide a loose mass.
"$PROGRAM" --fault v slipping-clamp > pipe 2> journal &
visit=$!
{
  read -r _
  while kill -s USR1 $visit 2> /dev/null; do :; done &
  cat
} < pipe > /dev/null
code=0
wait $visit || code=$?
wait
test "$code" = 3
