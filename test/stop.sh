#!/bin/sh
# Stops the built program, $PROGRAM, partway through a visit, with real pipes and signals.
set -eu

# `head` closes the pipe during the setup.
{ "$PROGRAM" --record 1000h 2> journal || echo $? > code; } | head -n 2 > /dev/null
grep -q 'ready to carry$' journal
test "$(cat code)" = 1

# Ctrl-C comes during the recording. Writing to a file never has to wait.
code=0
timeout --preserve-status -s INT 1 "$PROGRAM" --record 1000h > /dev/null 2> journal || code=$?
grep -q 'ready to carry$' journal
test "$code" = 130

# The signal comes while the pipe is full, as it is under a pager.
{ timeout --preserve-status -s TERM 1 "$PROGRAM" 2> journal || echo $? > code; } | sleep 8
grep -q 'ready to carry$' journal
test "$(cat code)" = 143
