#!/bin/sh
# Runs the built program, $PROGRAM, with readers that stall, as a pager does on its first page.
set -eu
ulimit -c 0

# Leaves standard output's pipe with no room for another byte.
fill() {
  timeout 0.5 cat /dev/zero || true
}

# Holds a pipe open, and reads nothing, until the file $1 is there.
stall_until() {
  until [ -e "$1" ]; do sleep 0.1; done
}

# Sends the signal $2 to a visit, kills it 10 s later, and saves its exit code in the file $1.
stop() {
  file=$1 signal=$2
  shift 2
  code=0
  timeout --preserve-status -k 10 -s "$signal" 1 "$PROGRAM" --site 2 --record 1000h "$@" || code=$?
  echo "$code" > "$file"
}

# Each of these takes the arguments of `stop`, and stalls the visit in its own way.
pager() { stop "$@" 2>&1 | stall_until "$1"; }
full_pager() { { fill; stop "$@" 2>&1; } | stall_until "$1"; }
full_journal() { { fill; stop "$@" 2>&1 > /dev/null; } | stall_until "$1"; }
full_rows() { { fill; stop "$@" 2> /dev/null; } | stall_until "$1"; }
two_pagers() { { { fill; stop "$@" 2>&1 >&3; } | stall_until "$1"; } 3>&1 | stall_until "$1"; }

expect_code() {
  test "$(cat "$1")" = "$2" || { echo "$1 ended with $(cat "$1"), and not $2"; exit 1; }
}

# However it's stalled, each signal ends it in time. Only a visit that has tried to lock can exit
# with 3, and a sound one ends by the signal.
stalls="pager full_pager full_journal full_rows two_pagers"
for stall in $stalls; do
  for signal in HUP INT QUIT TERM XCPU; do
    $stall "$stall-$signal-loose" $signal --fault w slipping-clamp &
    $stall "$stall-$signal-sound" $signal &
  done
done
wait

for stall in $stalls; do
  for pair in HUP:129 INT:130 QUIT:131 TERM:143 XCPU:152; do
    expect_code "$stall-${pair%:*}-loose" 3
    expect_code "$stall-${pair%:*}-sound" "${pair#*:}"
  done
done

# A reader that comes back 3 s after the signal is still told that it's ready to carry.
{ fill; stop late INT 2>&1; } | { sleep 4.5; tr -d '\0' > late-lines; } &

# A signal that comes in the middle of a centering gets it a verdict. The reader stalls at 0:08:10,
# and the pipe holds up to 100 s more.
{
  timeout --preserve-status -k 10 -s INT 3 "$PROGRAM" --warming 25 --fault w jammed-motor ||
    echo $? > centering
} 2> centering-lines | { head -n 49000 > /dev/null; sleep 8; } &

# With no signal, a reader that stalls for longer than any time limit loses nothing, and each line
# keeps its place among the rows.
visit="--warming 25 --record 20m --fault w jammed-motor"
"$PROGRAM" $visit > at-once 2>&1 || true
{ fill; "$PROGRAM" $visit 2>&1; } | { sleep 11; tr -d '\0' > slowly; } &

# The same goes for a visit that has ended by the time that its journal is read.
"$PROGRAM" --fault v seized-clamp 2> short-at-once > /dev/null || true
{ fill; "$PROGRAM" --fault v seized-clamp 2>&1 > /dev/null; } |
  { sleep 11; tr -d '\0' > short-slowly; } &

# Lines that had to wait come as the visit goes on, and not just at its end.
{ fill; timeout 5 "$PROGRAM" --record 1000h 2>&1 > /dev/null; } |
  { sleep 2; timeout 2 cat > so-far || true; } &
wait

expect_code late 130
grep -q 'ready to carry$' late-lines
expect_code centering 130
grep -A 1 'was cut short' centering-lines | grep -q "W couldn't be centered"
cmp at-once slowly
cmp short-at-once short-slowly
grep -aq 'routine centering, from' so-far
