# What the scripts share. They run the built program, $PROGRAM.
set -eu

# Some of the signals would leave a core file.
ulimit -c 0

# A script sets this to the case that it's on, for a failure to mention.
about=

fail() {
  echo "${about:+$about: }$*" >&2
  exit 1
}

check() {
  "$@" || fail "this failed: $*"
}

# Runs a command, and keeps its exit code under the name $1. That's in a file, so that it works in a
# pipeline or in the background.
keep_code() {
  code_file=$1.code code=0
  shift
  "$@" || code=$?
  echo "$code" > "$code_file"
}

# Runs a visit named $1, with the options that follow.
visit() {
  name=$1
  shift
  keep_code "$name" "$PROGRAM" "$@"
}

# The same, but it's sent the signal $2 after $3 seconds, and is killed 10 s after that.
signal_visit() {
  name=$1 signal=$2 seconds=$3
  shift 3
  keep_code "$name" timeout --preserve-status -k 10 -s "$signal" "$seconds" "$PROGRAM" "$@"
}

# Each signal that stops a visit, and the exit code of a command that it ends.
stopping_signals="HUP:129 INT:130 QUIT:131 TERM:143 XCPU:152"

# Holds a pipe open, and reads nothing, until the visit named $1 has ended.
stall_until_end() {
  until [ -e "$1.code" ]; do sleep 0.1; done
}

# The visit named $1 ended with $2. The name can then be used again.
expect_code() {
  test "$(cat "$1.code")" = "$2" || fail "$1 ended with $(cat "$1.code"), and not $2"
  rm "$1.code"
}

# Each of these takes a file and a pattern.
expect_line() {
  grep -aq -- "$2" "$1" || fail "$1 has no line with: $2"
}

expect_last_line() {
  tail -n 1 "$1" | grep -q -- "$2" || fail "$1 doesn't end with: $2"
}

# Just $3 lines match.
expect_count() {
  count=$(grep -c -- "$2" "$1") || true
  test "$count" = "$3" || fail "$1 has $count lines, and not $3, with: $2"
}

# A line that matches $4 comes within $3 lines of one that matches $2.
expect_followed() {
  grep -A "$3" -- "$2" "$1" | grep -q -- "$4" || fail "in $1, '$2' isn't followed by: $4"
}

expect_curve() {
  test "$(wc -l < "$1")" = 122 || fail "$1 isn't a curve of 122 lines"
}
