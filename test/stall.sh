#!/bin/sh
# Runs the built program, $PROGRAM, with a reader that has stalled, as a pager does on its first page.
set -eu

# Leaves standard output's pipe with no room for another byte.
fill() {
  timeout 0.5 cat /dev/zero || true
}

# Holds a pipe open, and reads nothing, until the file $1 is there.
stall_until() {
  until [ -e "$1" ]; do sleep 0.1; done
}

# Only a visit that has tried to lock can exit with 3. It's killed 10 s after the signal.
{
  fill
  timeout --preserve-status -k 10 -s INT 1 "$PROGRAM" --site 2 --fault w slipping-clamp 2>&1 &&
    code=0 || code=$?
  echo "$code" > code
} | stall_until code
echo "it ended with $(cat code)"
test "$(cat code)" = 3
