#!/bin/sh
# Runs the built program, $PROGRAM, with readers that stall, as a pager does on its first page.
. "$(dirname "$0")/helpers.sh"

# Leaves standard output's pipe with no room for another byte.
fill() {
  timeout 0.5 cat /dev/zero || true
}

# Takes a visit's name, the signal that it gets after a second, and any options.
stop() {
  name=$1 signal=$2
  shift 2
  signal_visit "$name" "$signal" 1 --site 2 --record 1000h "$@"
}

# Each of these takes the arguments of `stop`, and stalls the visit in its own way.
pager() { stop "$@" 2>&1 | stall_until_end "$1"; }
full_pager() { { fill; stop "$@" 2>&1; } | stall_until_end "$1"; }
full_journal() { { fill; stop "$@" 2>&1 > /dev/null; } | stall_until_end "$1"; }
full_rows() { { fill; stop "$@" 2> /dev/null; } | stall_until_end "$1"; }
two_pagers() {
  { { fill; stop "$@" 2>&1 >&3; } | stall_until_end "$1"; } 3>&1 | stall_until_end "$1"
}

# However it's stalled, each signal ends it in time. Only a visit that has tried to lock can exit
# with 3, and a sound one ends by the signal.
stalls="pager full_pager full_journal full_rows two_pagers"
for stall in $stalls; do
  for pair in $stopping_signals; do
    signal=${pair%:*}
    $stall "$stall-$signal-loose" $signal --fault w slipping-clamp &
    $stall "$stall-$signal-sound" $signal &
  done
done
wait

for stall in $stalls; do
  for pair in $stopping_signals; do
    expect_code "$stall-${pair%:*}-loose" 3
    expect_code "$stall-${pair%:*}-sound" "${pair#*:}"
  done
done

# A reader that comes back 3 s after the signal is still told that it's ready to carry.
{ fill; stop late INT 2>&1; } | { sleep 4.5; tr -d '\0' > late-lines; } &

# A signal that comes in the middle of a centering gets it a verdict. The reader stalls at 0:08:10,
# and the pipe holds up to 100 s more.
signal_visit centering INT 3 --warming 25 --fault w jammed-motor 2> centering-lines |
  { head -n 49000 > /dev/null; sleep 8; } &

# With no signal, a reader that stalls for longer than any time limit loses nothing, and each line
# keeps its place among the rows.
jammed="--warming 25 --record 20m --fault w jammed-motor"
visit at-once $jammed > at-once 2>&1
{ fill; visit slowly $jammed 2>&1; } | { sleep 11; tr -d '\0' > slowly; } &

# The same goes for a visit that has ended by the time that its journal is read.
visit short-at-once --fault v seized-clamp 2> short-at-once > /dev/null
{ fill; visit short-slowly --fault v seized-clamp 2>&1 > /dev/null; } |
  { sleep 11; tr -d '\0' > short-slowly; } &

# Lines that had to wait come as the visit goes on, and not just at its end.
{ fill; signal_visit so-far TERM 5 --record 1000h 2>&1 > /dev/null; } |
  { sleep 2; timeout 2 cat > so-far || true; } &
wait

expect_code late 130
expect_line late-lines 'ready to carry$'
expect_code centering 130
expect_followed centering-lines 'was cut short' 1 "W couldn't be centered"
for name in at-once slowly short-at-once short-slowly; do expect_code $name 1; done
check cmp at-once slowly
check cmp short-at-once short-slowly
expect_line so-far 'routine centering, from'
