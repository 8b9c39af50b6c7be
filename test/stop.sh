#!/bin/sh
# Stops the built program, $PROGRAM, partway through a visit, with real pipes and signals.
. "$(dirname "$0")/helpers.sh"

about="a pipe that's closed during the setup"
visit closed --record 1000h 2> journal | head -n 2 > /dev/null
expect_line journal 'ready to carry$'
expect_code closed 1

# That can't report the locking, but the exit code still tells of a loose mass.
about="a pipe that's closed on the journal as well"
visit closed --record 1000h --fault v slipping-clamp 2>&1 | head > /dev/null
expect_code closed 3

# Each signal that asks a command to stop ends it by that signal, unless a mass is loose. It comes
# during the recording, whose writes never have to wait.
for pair in $stopping_signals; do
  about="SIG${pair%:*}"
  signal_visit sound "${pair%:*}" 1 --record 1000h > /dev/null 2> journal
  expect_line journal 'ready to carry$'
  expect_line journal 'the output is incomplete$'
  expect_code sound "${pair#*:}"

  signal_visit loose "${pair%:*}" 1 --record 1000h --fault v slipping-clamp > /dev/null 2> journal
  expect_line journal 'DO NOT CARRY: V'
  expect_count journal ready 0
  expect_code loose 3
done

about="a signal while the pipe is full, as it is under a pager"
signal_visit paged TERM 1 2> journal | sleep 8
expect_line journal 'ready to carry$'
expect_code paged 143

about="a limit on CPU time"
(ulimit -S -t 1; visit limited --record 400h > /dev/null 2> journal)
expect_line journal 'ready to carry$'
expect_code limited 152

# Starts a visit, and sends it the signals $1 ten times as its rows are read, and then any in $2.
disturb() {
  about="the signals $1${2:+, and then $2}"
  "$PROGRAM" --survey 30 --curve curve > pipe 2> journal &
  {
    for _ in $(seq 10); do
      dd bs=50000 count=1 2> /dev/null
      for signal in $1; do check kill -s "$signal" $!; done
    done
    for signal in $2; do check kill -s "$signal" $!; done
    cat
  } < pipe > rows
  keep_code disturbed wait $!
}

# A signal that's ignored changes nothing at all.
about="no signal"
mkfifo pipe
visit plain --survey 30 --curve plain-curve > plain-rows 2> plain-journal
expect_code plain 0
for ignored in USR1 USR2 ALRM; do
  disturb $ignored ""
  expect_code disturbed 0
  for file in rows journal curve; do check cmp plain-$file $file; done
  rm curve
done

# Nor do they hide a request to stop, or get in the way of the locking.
disturb "USR1 USR2 ALRM" "STOP TERM USR1 USR2 ALRM CONT"
expect_line journal 'ready to carry$'
expect_code disturbed 143

# However many come, up to the last moment, they don't hide a loose mass.
about="a flood of SIGUSR1"
"$PROGRAM" --fault v slipping-clamp > pipe 2> journal &
pid=$!
{
  check read -r _
  while kill -s USR1 $pid 2> /dev/null; do :; done &
  cat
} < pipe > /dev/null
keep_code flooded wait $pid
wait
expect_code flooded 3
